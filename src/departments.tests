import test_tabs { css }
import server/scenarios
import ./helpers/requests { entries_added }
import ./helpers/screens { column_texts }
import ./helpers/staff { as_secretary, details_of, hire, invited }
import ./helpers/teams { Team, set_up_stranded_hamburg }
import ./main { play }

with scenarios

test "the secretary adds departments, but not the same one twice" with test_tabs {
  play(() => {
    tab = as_secretary().open_tab("/people")
    for name in ["Finance", "Export", " finance "] {
      tab.type("New department", name)
      tab.click("Add department")
    }

    expect tab.is_visible("There's already a department with that name.")
    expect tab.texts(css(".departments li p")) == ["Export", "Finance"]
  })
}

test "a second space doesn't make a second department" {
  play(() => {
    _ = as_secretary().send(Server.departments.add("Quality Control"))
    expect as_secretary().send(Server.departments.add("Quality  Control")) fails e
      and e.message == "There's already a department with that name."
  })
}

fn is_taken(saved: Name, typed: Name) -> Bool {
  var db = State {}
  db.departments.insert("saved", saved)
  check_name_is_free(db, "new", typed) catch _ { return true }
  false
}

test "names that look alike on the page are one department, and others aren't" {
  space = each(" ", "  ", "\t", "\n", "\u{a0}", " \u{200b} ")
  unseen = each("", "\u{200b}", "\u{ad}", "\u{feff}")
  for (first, second) in [("Quality", "Control"), ("ጥራት", "ቁጥጥር")] {
    plain: Name = "{first} {second}"
    odd: Name = "{unseen}{first}{space}{second}{unseen}{space}"
    expect is_taken(plain, odd) and is_taken(odd, plain) and is_taken(odd, "{first}{second}")
    expect not is_taken(odd, "{second} {first}")
  }
}

test "a member can't add a department" with test_tabs {
  play(() => {
    (hana, _) = invited("hana")
    expect not hana.open_tab("/people").is_visible("Add department")
    expect hana.send(Server.departments.add("Export")) fails e and e.kind is :forbidden
  })
}

test "a department can be renamed, and removed only if it isn't in use" with test_tabs {
  play(() => {
    _ = (hire("Hana", :manager, "Export"), as_secretary().send(Server.departments.add("Finance")))
    tab = as_secretary().open_tab("/people")
    tab.click("Edit Export")
    tab.type("New name", "FINANCE")
    tab.click("Save")
    expect tab.has_text(css("dialog"), "There's already a department with that name.")
    tab.type("New name", "Sales")
    tab.click("Save")
    expect column_texts(tab, 3) == ["", "Sales"]

    for step in ["Remove Finance", "Remove", "Remove Sales", "Remove"] { tab.click(step) }
    expect tab.screen().contains("Sales can't be removed while someone signs for it")
    expect tab.texts(css(".departments li p")) == ["Sales"]
  })
}

test "a department's new name can't be taken or illegible, but can be its own respelled" {
  play(() => {
    Team { dawit, selam, .. } = set_up_stranded_hamburg()
    secretary = selam.client
    id = details_of(secretary, dawit.id).authority?.department_id else panic("he's a manager")
    entries = entries_added(secretary, () => {
      expect secretary.send(Server.departments.rename(id, Edit.of("Finance", "Ex-port"))) fails e
        and e.message == "There's already a department with that name."
      expect secretary.send(Server.departments.rename(id, Edit.of("Finance", "---"))) fails e
        and e.message == "This has no visible letter or number. Try typing it afresh."
      _ = secretary.send(Server.departments.rename(id, Edit.of("Finance", "FINANCE.")))
    })

    expect entries == ["Selam: Renamed the department Finance to FINANCE."]
  })
}
