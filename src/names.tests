// Telling people apart by their names.
import calls { Edit }
import tasks
import test_tabs { BrowserTab, css }
import server/scenarios { TestClient, checkpoint, start, wait }
import ./account
import ./contracts
import ./departments
import ./directory { Details }
import ./helpers/requests { keeping }
import ./helpers/staff {
  as_secretary, details_of, hire, id_of, invited, mailed_code, rename, signed_in,
}
import ./history
import ./main { play }
import ./people

with scenarios

const taken = "That name is taken. Add the grandfather's name to tell them apart."

fn everyone(client: TestClient) -> List<Text> {
  client.send(Server.directory.list()).map(it => it.details.name)
}

test "someone who has an account can't be invited again at another address" with test_tabs {
  play(() => {
    _ = invited("Almaz Tesfaye")
    (tab, since) = (as_secretary().open_tab("/people"), checkpoint())
    tab.click("Invite someone")
    for i, name in ["Almaz Tesfaye", "almaz  TESFAYE", "Almaz Tes\u{200b}faye"] {
      tab.type("Their name", name)
      tab.type("Their email", "home{i}@example.com")
      tab.click("Invite")
      expect tab.is_visible(taken) and tab.attribute("Their name", "aria-invalid") == "true"
    }

    wait(1m)
    expect since.outgoing_calls("MAIL").is_empty()
    expect as_secretary().send(Server.people.list()).size == 2
    expect everyone(as_secretary()) == ["Almaz Tesfaye", "Company secretary"]

    tab.type("Their name", "Almaz Tesfaye Bekele")
    tab.click("Invite")
    wait(1m)
    expect since.outgoing_calls("MAIL").size == 1
    expect tab.texts(css("tbody .name"))
      == ["Almaz Tesfaye", "Almaz Tesfaye Bekele", "Company secretary"]
  })
}

test "an invitation holds its name until it's withdrawn, and can be sent again" {
  play(() => {
    secretary = as_secretary()
    codes = [1, 2].map(_ => {
      since = checkpoint()
      secretary.send(Server.people.invite("Biruk", "biruk@example.com"))
      mailed_code("Biruk", since)
    })

    expect codes[0] != codes[1]
    elsewhere = Server.people.invite("Biruk", "home@example.com")
    expect secretary.send(elsewhere) fails e and e.message == taken
    secretary.send(Server.people.withdraw(id_of(secretary, "Biruk")))
    secretary.send(elsewhere)
    expect everyone(secretary) == ["Biruk", "Company secretary"]
  })
}

test "a save that would give someone a leaver's name changes nothing" with test_tabs {
  play(() => {
    (secretary, hana) = (as_secretary(), hire("Hana", :manager, "Export"))
    secretary.send(Server.people.set_disabled(invited("Dawit").1, true))
    (details, changes) = (details_of(secretary, hana.id), secretary.send(Server.history.list()))

    tab = secretary.open_tab("/people")
    tab.click("Edit Hana")
    tab.type("Full name", "dawit")
    tab.type("Signs as", "Director")
    tab.click("Save")
    expect tab.is_visible(taken) and tab.attribute("Full name", "aria-invalid") == "true"
    expect details_of(secretary, hana.id) == details
    expect secretary.send(Server.history.list()) == changes

    tab.type("Full name", "HANA")
    tab.click("Save")
    expect tab.texts(css("tbody .name")) == ["Company secretary", "HANA", "Dawit"]
  })
}

test "a secretary from the server's settings gets the first numbered name that's free" {
  play(() => {
    (_, id) = invited("company  SECRETARY 3")
    for (address, name) in [("selam", "Company secretary 2"), ("meron", "Company secretary 4")] {
      start(["ADMIN_EMAIL={address}@example.com"])
      expect signed_in(address).send(Server.account.me()).name == name
      expect signed_in(address).send(Server.history.list())[0].author == name
    }

    rename(as_secretary(), id, "Biruk")
    start(["ADMIN_EMAIL=tigist@example.com"])
    expect signed_in("tigist").send(Server.account.me()).name == "Company secretary 3"
  })
}

test "a name is free once its holder is renamed" {
  play(() => {
    (secretary, (_, hana_id), (_, dawit_id)) = (as_secretary(), invited("Hana"), invited("Dawit"))
    rename(secretary, hana_id, "Hana Girma")
    rename(secretary, hana_id, "Hana  Girma")
    rename(secretary, dawit_id, "Hana")
    secretary.send(Server.people.invite("Dawit", "home@example.com"))
    expect everyone(secretary) == ["Company secretary", "Dawit", "Hana", "Hana  Girma"]
  })
}

test "of two secretaries who give out one name at once, just one succeeds" {
  set_time_limit(120s)
  play(() => {
    (first, (second, id)) = (as_secretary(), invited("Selam", :secretary))
    saved = details_of(second, id)
    renaming = Server.directory.update(id, Edit.of(saved, Details { ..saved, name: "Meron" }))
    simulate(only: [], () => {
      replies = tasks.map_index(2, i => {
        if i == 0 {
          first.post_call(Server.people.invite("Meron", "meron@example.com"))
        } else {
          second.post_call(renaming)
        }
      })

      expect replies.map(reply => reply.status()).sorted() == [200, 400]
    })

    expect everyone(first).count(name => name == "Meron") == 1
  })
}

test "a leaver can't be renamed, so a newcomer with their name adds the grandfather's" {
  play(() => {
    (secretary, (_, id)) = (as_secretary(), invited("Dawit Bekele"))
    secretary.send(Server.people.set_disabled(id, true))
    expect rename(secretary, id, "Dawit") fails e
      and e.message == "That person no longer works here."
    expect secretary.send(Server.people.invite("Dawit Bekele", "new@example.com")) fails e
      and e.message == taken
    secretary.send(Server.people.invite("Dawit Bekele Alemu", "new@example.com"))
  })
}

test "spaces, punctuation and symbols don't make a name different, but numbers and accents do" {
  play(() => {
    (secretary, hana) = (as_secretary(), hire("Hana", :manager, "Finance"))
    _ = hire("Almaz", :director, "Board")
    secretary.send(Server.people.invite("Almaz Tesfaye", "tesfaye@example.com"))
    secretary.send(Server.people.invite("አልማዝ ተስፋዬ", "amharic@example.com"))
    for name in ["Almaz\u{2800}", "Al maz", "AlmazTesfaye", "almaz-tesfaye.", "አልማዝ፡ተስፋዬ"] {
      expect secretary.send(Server.people.invite(name, "new@example.com")) fails e
        and e.message == taken
      expect rename(secretary, hana.id, name) fails e and e.message == taken
    }

    expect secretary.send(Server.departments.add("Finance\u{2800}")) fails e
      and e.message == "There's already a department with that name."
    for i, name in ["Almaz 2", "Almáz", "W/ro Hirut G/Mariam"] {
      secretary.send(Server.people.invite(name, "new{i}@example.com"))
    }

    rename(secretary, id_of(secretary, "tesfaye"), "Almaz-Tesfaye")
    expect everyone(secretary).has("Almaz-Tesfaye")
  })
}

const no_letter = "This has no visible letter or number. Try typing it afresh."
const hidden_character = "This has a hidden control character, or one that sets the direction of text. Try typing it afresh."

// Opens a form by the first of `buttons`, and sends it by the last.
fn refusal_in(tab: BrowserTab, buttons: [Str], fields: [(Str, Str)]) -> Text {
  tab.click(buttons[0])
  for (label, text) in fields { tab.type(label, text) }
  tab.click(buttons[1])

  // A department's form has just the one field, and gives its refusals at the end.
  expect fields[0].0 == "New name" or tab.attribute(fields[0].0, "aria-invalid") == "true"
  message = [no_letter, hidden_character].first_where(it => tab.is_visible(it)) else ""
  tab.click("Cancel")
  message
}

test "each form refuses a name or a title that's blank to the eye or has a hidden control"
    with test_tabs {
  play(() => {
    (secretary, _) = (as_secretary(), hire("Hana", :manager, "Export"))
    secretary.send(keeping("Hamburg", "100", 10, 12))
    (changes, since) = (secretary.send(Server.history.list()), checkpoint())
    (name, why) = each(
      ("\u{202e}zamlA", hidden_character),
      ("Kebede\u{7}", hidden_character),
      ("\u{3164}", no_letter),
      ("---", no_letter),
    )

    tab = secretary.open_tab("/people")
    invitation = [("Their name", name), ("Their email", "new@example.com")]
    expect refusal_in(tab, ["Invite someone", "Invite"], invitation) == why
    expect refusal_in(tab, ["Edit Hana", "Save"], [("Full name", name)]) == why
    expect refusal_in(tab, ["Edit Export", "Save"], [("New name", name)]) == why
    tab.type("New department", name)
    tab.click("Add department")
    expect tab.is_visible(why)

    tab.click("Contracts")
    contract = [
      ("Title", name),
      ("Amount ($)", "100"),
      ("First day to sign", "2027-03-10"),
      ("Last day to sign", "2027-03-10"),
    ]

    for button in ["Add a contract", "Edit Hamburg"] {
      expect refusal_in(tab, [button, "Save"], contract) == why
    }

    wait(1m)
    expect since.outgoing_calls("MAIL").is_empty()
    expect secretary.send(Server.history.list()) == changes
    expect everyone(secretary) == ["Company secretary", "Hana"]
    expect secretary.send(Server.contracts.list()).map(it => it.saved.details.title) == ["Hamburg"]
  })
}

// ## Every character of each kind

// These come from Unicode's own lists, and not from the tests that the code makes.
fn characters(properties: [Str]) -> List<Char> {
  var all = List<Char>()
  for property in properties {
    for range in (unicode.property_ranges(property) else panic("no such property")).chunks(2) {
      for code in range[0]..=range[1] { all.push(Char.of(code) else panic("not a character")) }
    }
  }

  all
}

const blanks: List<Char> = ['\u{13441}', '\u{13442}', '\u{16fe4}']

fn unseen() -> List<Char> { characters(["Default_Ignorable_Code_Point"]) + blanks }

test "no space, punctuation, symbol or invisible character makes a name, or makes one different" {
  for c in characters(["Z", "P", "S", "Cc", "Cf", "Me"]) + unseen() {
    expect are_same("{c}Al{c}maz{c}", "almaz") and are_same("አልማዝ{c}ተስፋዬ", "አልማዝ ተስፋዬ")
    expect not is_legible("{c}")
  }
}

test "each visible letter and number makes a name, and makes one different" {
  invisible = Set.of(unseen())
  for c in characters(["L", "N"]).filter(it => not invisible.has(it)) {
    expect is_legible("{c}") and not are_same("A{c}", "A")
  }
}

test "an accent counts on a letter, however it was typed, and not on a space or a symbol" {
  invisible = Set.of(unseen())
  for c in characters(["Mn", "Mc"]).filter(it => not invisible.has(it)) {
    expect not are_same("Alma{c}z", "Almaz") and not is_legible("{c}")
    expect are_same("Alma\u{200b}{c}z", unicode.nfc("Alma{c}z"))
    expect are_same("{c}Alma {c}z={c}", "Almaz")
  }
}

test "capitals make no difference, but the order and the script of the letters do" {
  for c in characters(["Ll"]).filter(it => it != 'ı') {
    expect are_same("a{c}", unicode.upper("a{c}"))
  }

  expect not are_same("Almaz", "Alamz") and not are_same("Almaz", "\u{410}lmaz")
}

test "a name with letters is refused just for a control, or a character that sets direction" {
  controls = characters(["Cc", "Bidi_Control"])
  for c in controls + characters(["Z", "P", "S", "Cf", "M"]) + unseen() {
    expect is_legible("Al{c}maz") != controls.has(c)
  }
}
