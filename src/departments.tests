import test_tabs { css }
import server/scenarios
import ./account { as_secretary }
import ./main { play }
import ./people { invited }

with scenarios

test "the secretary adds departments, but not the same one twice" with test_tabs {
  play(() => {
    tab = as_secretary().open_tab("/people")
    for name in ["Finance", "Export", " finance "] {
      tab.type("New department", name)
      tab.click("Add department")
    }

    expect tab.is_visible("There's already a department with that name.")
    expect tab.texts(css(".departments li p")) == ["Export", "Finance"]
  })
}

test "a member can't add a department" with test_tabs {
  play(() => {
    (hana, _) = invited("hana")
    expect not hana.open_tab("/people").is_visible("Add department")
    expect hana.send(Server.departments.add("Export")) fails e and e.kind is :forbidden
  })
}
