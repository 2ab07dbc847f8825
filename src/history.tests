import calls { Edit, ExportCall, Seen }
import test_tabs { css }
import server/scenarios { TestClient, kill, start }
import /share/money { band }
import /share/policy { Rule }
import ./departments
import ./directory
import ./helpers/requests { appointing, entries_added, latest_change }
import ./helpers/screens { column_texts }
import ./helpers/staff { as_secretary, details_of, hire, invited, rename, set_authority }
import ./helpers/teams { Team, set_up_stranded_hamburg }
import ./main { play }
import ./people
import ./planning/groups { director, manager }
import ./signing_rules { SavedRule }
import ./stand_ins

test "anyone can read who changed what, newest first" with scenarios, test_tabs {
  play(() => {
    tab = invited("hana").0.open_tab("/history")
    expect tab.is_visible("Nothing has been changed yet.")
    for name in ["Export", "Finance"] { _ = as_secretary().send(Server.departments.add(name)) }
    tab.reload()
    expect tab.texts(css("tbody td")) == [
      "Added the department Finance", "1 Mar 2027", "Company secretary",
      "Added the department Export", "1 Mar 2027", "Company secretary",
    ]
  })
}

test "each entry says what was changed, and so does each that it brings about" with scenarios {
  play(() => {
    (almaz, hana) = (hire("Almaz", :director, "Board"), hire("Hana", :manager, "Export"))
    (selam, _) = invited("Selam", :secretary)
    earlier = selam.send(Server.history.list()).size

    id = selam.send(Server.departments.add("Sales"))
    _ = selam.send(Server.departments.rename(id, Edit.of("Sales", "Trade")))
    selam.send(Server.departments.remove(Seen.of(departments.Department { id, name: "Trade" })))
    rule = Rule { band: band("1", "2"), places: [director] }
    selam.send(Server.signing_rules.add(rule))
    rule_id = copy selam.send(Server.signing_rules.list()).rules[0].saved.id
    _ = selam.send(Server.signing_rules.update(rule_id, Edit.of(rule, Rule {
      ..rule,
      band: band("1"),
    })))

    selam.send(appointing(hana, almaz, 2, 4))
    selam.send(appointing(almaz, hana))
    selam.send(Server.people.set_disabled(hana.id, true))

    changes = selam.send(Server.history.list()).reversed()
    expect changes[earlier..].all(change => change.author == "Selam")
    expect changes[earlier..].map(change => change.text) == [
      "Added the department Sales",
      "Renamed the department Sales to Trade",
      "Removed the department Trade",
      "Added the rule “$1.00 to $2.00: One director”",
      "Changed the rule “$1.00 to $2.00: One director” to “$1.00 and above: One director”",
      "Appointed Hana as stand-in for Almaz, 2–4 Mar 2027",
      "Appointed Almaz as stand-in for Hana, 1 Mar 2027 onward",
      "Took away Hana's authority as Manager, Export",
      "Removed Almaz as stand-in for Hana, 1 Mar 2027 onward",
      "Removed Hana as stand-in for Almaz, 2–4 Mar 2027",
      "Marked Hana as having left",
    ]
  })
}

test "a secretary whose screen is out of date isn't recorded as seeing someone off again"
    with scenarios {
  play(() => {
    ((_, id), (selam, _)) = (invited("Hana"), invited("Selam", :secretary))
    for secretary in [as_secretary(), copy selam] {
      secretary.send(Server.people.set_disabled(id, true))
    }

    expect selam.send(Server.history.list())
        .filter(it => it.text.contains("Hana"))
        .map(it => it.author)
      == ["Company secretary"]
  })
}

// The authors of the newest entries, oldest first.
fn authors(client: TestClient, count: Int) -> List<Text> {
  client.send(Server.history.list())[..count].reversed().map(it => it.author)
}

test "an entry keeps its author's name, beside today's if that's different"
    with scenarios, test_tabs {
  play(() => {
    ((meron, id), (selam, _)) = (invited("Meron", :secretary), invited("Selam", :secretary))
    meron.send(Server.signing_rules.add(Rule { band: band("0.01"), places: [manager] }))
    expect rename(meron, id, "Selam") fails e and e.kind is :invalid
    rename(meron, id, "Meron Abebe")
    _ = meron.send(Server.departments.add("Export"))
    expected: List<Text> = ["Meron (now Meron Abebe)", "Meron (now Meron Abebe)", "Meron Abebe"]
    expect authors(selam, 3) == expected
    kill()
    start([])
    expect authors(selam, 3) == expected

    rename(meron, id, "Meron")
    expect column_texts(selam.open_tab("/history"), 3)[..4]
      == ["Meron Abebe (now Meron)", "Meron Abebe (now Meron)", "Meron", "Meron"]
  })
}

test "each entry from a save in which a secretary renames herself has her earlier name"
    with scenarios {
  play(() => {
    (meron, hana) = (hire("Meron", :director, "Board"), hire("Hana", :manager, "Export"))
    as_secretary().send(Server.people.set_role(meron.id, :secretary))
    as_secretary().send(appointing(hana, meron))
    (authority, expected) = each(
      (details_of(meron.client, hana.id).authority, "Gave Selam authority as Manager, Export"),
      (none, "Removed Hana as stand-in for Selam, 1 Mar 2027 onward"),
    )

    (saved, earlier) =
      (details_of(meron.client, meron.id), hana.client.send(Server.history.list()).size)
    change = Edit.of(saved, directory.Details { name: "Selam", authority })
    _ = meron.client.send(Server.directory.update(meron.id, change))
    changes = hana.client.send(Server.history.list()).reversed()
    expect changes[earlier].text == "Renamed Meron to Selam"
      and latest_change(hana.client) == expected
    expect changes[earlier..].all(it => it.author == "Meron (now Selam)")
  })
}

test "a secretary's earlier name is on all that her renaming brings about, and on nothing later"
    with scenarios {
  play(() => {
    Team { hana, selam, .. } = set_up_stranded_hamburg()
    secretary = selam.client
    set_authority(secretary, selam.id, details_of(secretary, hana.id).authority)
    secretary.send(appointing(hana, selam, 20, 20))
    renamed = directory.Details { name: "Selam Tadesse", authority: none }
    save = Server.directory.update(selam.id, Edit.of(details_of(secretary, selam.id), renamed))
    expect entries_added(secretary, () => _ = secretary.send(save)) == [
      "Selam (now Selam Tadesse): Renamed Selam to Selam Tadesse",
      "Selam (now Selam Tadesse): Took away Selam Tadesse's authority as Manager, Export",
      "Selam (now Selam Tadesse): Removed Hana as stand-in for Selam Tadesse, 20 Mar 2027",
    ]

    expect entries_added(secretary, () => _ = secretary.send(Server.departments.add("Legal")))
      == ["Selam Tadesse: Added the department Legal"]
  })
}

// The repeat may be refused or accepted, but the history mustn't grow.
fn is_recorded_once<T: Owned>(client: TestClient, change: ExportCall<T>) -> Bool {
  before = client.send(Server.history.list())
  _ = client.send(change)
  after = client.send(Server.history.list())
  client.post_call(change).status() < 500
    and after.size > before.size
    and client.send(Server.history.list()) == after
}

test "no change or removal is recorded again when it's made again" with scenarios {
  play(() => {
    (almaz, hana) = (hire("Almaz", :director, "Board"), hire("Hana", :manager, "Export"))
    secretary = as_secretary()

    id = secretary.send(Server.departments.add("Sales"))
    trade = departments.Department { id, name: "Trade" }
    expect is_recorded_once(secretary, Server.departments.rename(id, Edit.of("Sales", "Trade")))
    expect is_recorded_once(secretary, Server.departments.remove(Seen.of(trade)))

    secretary.send(Server.signing_rules.add(Rule { band: band("1"), places: [director] }))
    saved = copy secretary.send(Server.signing_rules.list()).rules[0].saved
    wider = SavedRule { ..saved, rule: Rule { ..saved.rule, band: band("0.01") } }
    expect is_recorded_once(
      secretary,
      Server.signing_rules.update(saved.id, Edit.of(saved.rule, wider.rule)),
    )
    expect is_recorded_once(secretary, Server.signing_rules.remove(Seen.of(wider)))

    expect is_recorded_once(secretary, appointing(hana, almaz))
    appointment_id = copy secretary.send(Server.stand_ins.list())[0].id
    expect is_recorded_once(secretary, Server.stand_ins.remove(appointment_id))

    details = details_of(secretary, almaz.id)
    retired = Edit.of(details, directory.Details { name: "Almaz Bekele", authority: none })
    expect is_recorded_once(secretary, Server.directory.update(almaz.id, retired))

    for change in [
      Server.people.set_role(hana.id, :secretary),
      Server.people.set_role(hana.id, :member),
      Server.people.set_disabled(hana.id, true),
      Server.people.set_disabled(hana.id, false),
    ] {
      expect is_recorded_once(secretary, change)
    }
  })
}
