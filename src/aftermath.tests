import calls { Seen }
import tasks
import test_tabs { BrowserTab, css, role }
import server/scenarios { TestClient, becomes_true, kill, start, wait }
import /share/days { in_march, march, time_until_end_of }
import ./absences
import ./helpers/requests {
  appointing, entries_added, first_absence, going_away, keeping, move_hamburg_to_bremen, offered,
  saving, titled,
}
import ./helpers/screens { appointed, found, left_over_for }
import ./helpers/staff { as_secretary }
import ./helpers/teams { Team, set_up_stand_in, set_up_stranded_hamburg }
import ./history
import ./main { play }
import ./people

with scenarios

// ## Removing a contract

const dawit_outlasts: Text = "Dawit for Almaz, 10 Mar 2027: Contract removed"
const dawit_removed: Text = "Removed Dawit as stand-in for Almaz, 10 Mar 2027"

// What the page says afterward, and the history's new entries, with the newest first.
data Effect { messages: List<Text> = [], entries: List<Text> = [] }

// Each toast ends with the button that dismisses it.
fn messages_on(tab: BrowserTab) -> List<Text> {
  tab.texts(css(".toast")).map(text => text.replace(" ×", ""))
}

fn remove_contract(client: TestClient, title: Str) -> Effect {
  (tab, known) = (client.open_tab("/contracts"), client.send(Server.history.list()).size)
  for step in ["Remove {title}", "Remove"] { tab.click(step) }
  expect not tab.is_visible("Remove {title}")
  (messages, changes) = (messages_on(tab), client.send(Server.history.list()))
  tab.close()
  Effect { messages, entries: changes[..changes.size - known].map(it => "{it.author}: {it.text}") }
}

fn dawit_goes() -> Effect {
  Effect { messages: ["{dawit_removed}."], entries: ["Selam: {dawit_removed}"] }
}

fn signers_on_the_tenth(client: TestClient, amount: Str) -> List<Text> {
  client.open_tab("/?amount={amount}&day=2027-03-10").texts(css(".groups .name"))
}

test "an appointment goes with its contract, even after an edit and a restart" with test_tabs {
  play(() => {
    Team { hana, selam, .. } = set_up_stand_in()
    move_hamburg_to_bremen(hana.client)
    kill()
    start([])
    expect remove_contract(selam.client, "Bremen") == dawit_goes()
    expect appointed(hana.client).is_empty()
    expect signers_on_the_tenth(hana.client, "50000.00") == ["Dawit", "Hana"]
    expect signers_on_the_tenth(hana.client, "50000.01").is_empty()
  })
}

test "an appointment that was made by hand stays, and can be all that another contract needs"
    with test_tabs {
  play(() => {
    Team { almaz, hana, selam, .. } = set_up_stand_in()
    selam.client.send(appointing(selam, almaz, 10, 10))
    hana.client.send(keeping("Genoa", "80,000", 10, 10))
    expect remove_contract(selam.client, "Hamburg") == dawit_goes()
    expect appointed(hana.client) == ["Selam for Almaz, 10 Mar 2027: None"]
    expect titled(hana.client, "Genoa").standing == :can_be_signed(march(10))
  })
}

test "an appointment that another contract needs stays, and doesn't go with that one"
    with test_tabs {
  play(() => {
    Team { hana, selam, .. } = set_up_stand_in()
    hana.client.send(keeping("Genoa", "80,000", 10, 10))
    expect remove_contract(each(selam, hana).client, "Hamburg")
      == Effect { messages: ["Genoa still needs the appointment, so it stays."] }
    expect appointed(hana.client) == [dawit_outlasts]
    expect remove_contract(selam.client, "Genoa") == Effect {}
    expect appointed(hana.client) == [dawit_outlasts]
  })
}

test "a contract that has a later day, or is stranded already, doesn't keep an appointment"
    with test_tabs {
  play(() => {
    Team { hana, selam, .. } = set_up_stand_in()
    hana.client.send(keeping("Genoa", "80,000", 10, 13))
    hana.client.send(keeping("Kobe", "80,000", 11, 11))
    expect remove_contract(selam.client, "Hamburg") == dawit_goes()
    expect appointed(hana.client).is_empty()
    expect titled(hana.client, "Genoa").standing == :can_be_signed(march(13))
    expect titled(hana.client, "Kobe").standing == :stranded(true, march(13))
  })
}

test "today's appointment goes, but stays from midnight in Addis Ababa" with test_tabs {
  play(() => {
    _ = set_up_stand_in()
    has_passed = each(false, true)
    wait(time_until_end_of(march(10)) - (if has_passed { 0s } else { 1m }))
    selam = as_secretary()
    expect remove_contract(selam, "Hamburg") == if has_passed { Effect {} } else { dawit_goes() }
    expect appointed(selam) == if has_passed { [dawit_outlasts] } else { [] }
  })
}

test "of one contract's appointments, a past one stays while a later one goes" with test_tabs {
  play(() => {
    Team { almaz, hana, .. } = set_up_stand_in()
    wait(10 * 24h)
    selam = as_secretary()
    selam.send(saving("Hamburg", hana, almaz, 11))
    removed = "Removed Hana as stand-in for Almaz, 11 Mar 2027"
    expect remove_contract(selam, "Hamburg")
      == Effect { messages: ["{removed}."], entries: ["Selam: {removed}"] }
    expect appointed(selam) == [dawit_outlasts]
  })
}

// Dawit's absence strands Hamburg again, and Selam chooses herself too.
fn set_up_two_stand_ins() -> Team {
  team = set_up_stand_in()
  team.dawit.client.send(going_away(10, 10))
  expect offered("Hamburg") == ["Selam for Almaz on 10"]
  team.selam.client.send(saving("Hamburg", team.selam, team.almaz, 10))
  team
}

test "a contract's appointments all stay if others need any of them" with test_tabs {
  play(() => {
    Team { hana, selam, .. } = set_up_two_stand_ins()
    has_genoa = each(false, true)
    if has_genoa { hana.client.send(keeping("Genoa", "80,000", 10, 10)) }
    needing = if has_genoa { "Genoa and Trieste still need" } else { "Trieste still needs" }
    expect remove_contract(selam.client, "Hamburg")
      == Effect { messages: ["{needing} the appointments, so they stay."] }
    expect appointed(hana.client)
      == [dawit_outlasts, "Selam for Almaz, 10 Mar 2027: Contract removed"]

    // Dawit is away, so only Selam's is needed.
    expect left_over_for(selam.client) == [dawit_listed]
  })
}

test "a contract's appointments all go if no other needs them, each with its entry" with test_tabs {
  play(() => {
    selam = set_up_two_stand_ins().selam.client
    expect remove_contract(selam, "Trieste") == Effect {}
    hers = "Selam as stand-in for Almaz, 10 Mar 2027"
    expect remove_contract(selam, "Hamburg") == Effect {
      messages: ["{dawit_removed}; {hers}."],
      entries: ["Selam: Removed {hers}", "Selam: {dawit_removed}"],
    }

    expect appointed(selam).is_empty()
  })
}

test "an appointment doesn't go with another contract, and can be removed by hand" with test_tabs {
  play(() => {
    Team { hana, selam, .. } = set_up_stand_in()
    expect remove_contract(each(hana, selam).client, "Trieste") == Effect {}
    expect appointed(hana.client) == ["Dawit for Almaz, 10 Mar 2027: Hamburg"]

    tab = selam.client.open_tab("/stand-ins")
    for step in ["Remove Dawit as stand-in for Almaz", "Remove"] { tab.click(step) }
    expect titled(hana.client, "Hamburg").standing is :stranded(_, _)
    expect remove_contract(selam.client, "Hamburg") == Effect {}
  })
}

test "an owner who isn't a secretary removes the contract alone, and is told whom to ask"
    with test_tabs {
  play(() => {
    hana = set_up_stand_in().hana.client
    message = "Only a secretary can remove the appointment, so ask one to remove it: Dawit as stand-in for Almaz, 10 Mar 2027."
    expect remove_contract(hana, "Hamburg") == Effect { messages: [message] }
    expect appointed(hana) == [dawit_outlasts]
  })
}

test "a removal whose reply is lost still gives its message, and makes one entry" with test_tabs {
  play(() => {
    selam = set_up_stand_in().selam.client
    (tab, known) = (selam.open_tab("/contracts"), selam.send(Server.history.list()).size)
    tab.click("Remove Hamburg")
    tab.set_network(:lost_reply(1))
    tab.click("Remove")
    expect becomes_true(45s, () => messages_on(tab) == dawit_goes().messages)
    expect selam.send(Server.history.list()).size == known + 1
  })
}

test "a contract that's added during a removal either keeps the appointment or finds it gone" {
  set_time_limit(120s)
  play(() => {
    Team { hana, selam, .. } = set_up_stand_in()
    removal = Server.contracts.remove(Seen.of(titled(selam.client, "Hamburg").saved))
    simulate(only: [], () => {
      fates = tasks.map_index(2, i => {
        if i == 0 { return selam.client.send(removal)?.fate }
        hana.client.send(keeping("Genoa", "80,000", 10, 10))
        none
      })

      is_kept = not selam.client.send(Server.stand_ins.list()).is_empty()
      expect fates[0] == if is_kept { Fate.needed_by(["Genoa"]) } else { Fate.removed }
      expect (titled(hana.client, "Genoa").standing is :can_be_signed(_)) == is_kept
    })
  })
}

// ## Appointments that outlast their contract

const dawit_listed: Text = "Dawit for Almaz, 10 Mar 2027"

test "only the secretary is shown a stand-in whose contract its owner removed, until the day ends"
    with test_tabs {
  play(() => {
    Team { hana, selam, .. } = set_up_stand_in()
    expect left_over_for(selam.client).is_empty()
    expect remove_contract(hana.client, "Hamburg").entries.is_empty()
    for person in [hana, selam] { expect appointed(person.client) == [dawit_outlasts] }
    expect left_over_for(selam.client) == [dawit_listed] and left_over_for(hana.client).is_empty()
    expect hana.client.send(Server.stand_ins.left_over()) fails e and e.kind is :forbidden

    kill()
    start([])
    expect left_over_for(selam.client) == [dawit_listed]
    wait(time_until_end_of(march(10)) - 1m)
    expect left_over_for(as_secretary()) == [dawit_listed]
    wait(1m)
    expect left_over_for(as_secretary()).is_empty()
    expect appointed(as_secretary()) == [dawit_outlasts]
  })
}

test "an appointment is listed once the last contract that needs it goes, until it's removed"
    with test_tabs {
  play(() => {
    Team { dawit, selam, .. } = set_up_stand_in()
    dawit.client.send(keeping("Genoa", "60,000", 10, 10))
    _ = remove_contract(selam.client, "Hamburg")
    expect appointed(selam.client) == [dawit_outlasts] and left_over_for(selam.client).is_empty()

    tab = selam.client.open_tab("/")
    _ = remove_contract(dawit.client, "Genoa")
    expect becomes_true(15s, () => tab.is_visible("Dawit for Almaz"))
    tab.click("1 stand-in whose contract was removed")
    for step in ["Remove Dawit as stand-in for Almaz", "Remove"] { tab.click(step) }
    expect left_over_for(selam.client).is_empty()
  })
}

test "neither a stranded contract nor one with other cover needs an appointment" with test_tabs {
  play(() => {
    Team { almaz, hana, selam, .. } = set_up_stand_in()
    hana.client.send(keeping("Genoa", "80,000", 10, 10))
    hana.client.send(keeping("Kobe", "80,000", 11, 11))
    _ = remove_contract(selam.client, "Hamburg")
    expect left_over_for(selam.client).is_empty()

    selam.client.send(appointing(selam, almaz, 10, 10))
    expect appointed(selam.client) == [dawit_outlasts, "Selam for Almaz, 10 Mar 2027: None"]
    expect left_over_for(selam.client) == [dawit_listed]

    tab = selam.client.open_tab("/stand-ins")
    for step in ["Remove Selam as stand-in for Almaz", "Remove"] { tab.click(step) }
    expect left_over_for(selam.client).is_empty()
  })
}

test "a first screen that's left open stops listing an appointment at midnight" with test_tabs {
  play(() => {
    _ = remove_contract(set_up_stand_in().hana.client, "Hamburg")
    wait(time_until_end_of(march(10)) - 10m)
    tab = as_secretary().open_tab("/")
    wait(9m)
    expect tab.is_visible("Dawit for Almaz")
    wait(3m)
    expect tab.count(css(".left-over")) == 0
  })
}

test "if either of two appointments would do, both are listed until one is removed" with test_tabs {
  play(() => {
    Team { almaz, dawit, hana, selam } = set_up_stranded_hamburg()
    selam.client.send(saving("Hamburg", dawit, almaz, 10))
    dawit.client.send(going_away(10, 10))
    selam.client.send(saving("Hamburg", selam, almaz, 10))
    dawit.client.send(Server.absences.remove(Seen.of(first_absence(dawit.client))))
    hana.client.send(keeping("Genoa", "80,000", 10, 10))
    expect remove_contract(selam.client, "Hamburg")
      == Effect { messages: ["Genoa still needs the appointments, so they stay."] }
    expect left_over_for(selam.client) == [dawit_listed, "Selam for Almaz, 10 Mar 2027"]

    tab = selam.client.open_tab("/stand-ins")
    for step in ["Remove Selam as stand-in for Almaz", "Remove"] { tab.click(step) }
    expect left_over_for(selam.client).is_empty()
  })
}

test "the earliest is listed first, and a search for them goes by the columns that are shown"
    with test_tabs {
  play(() => {
    Team { almaz, dawit, hana, selam } = set_up_stranded_hamburg()
    hana.client.send(keeping("Genoa", "80,000", 11, 11))
    hana.client.send(keeping("Kobe", "80,000", 10, 10))
    selam.client.send(saving("Genoa", hana, almaz, 11))
    selam.client.send(saving("Kobe", dawit, almaz, 10))
    for title in ["Hamburg", "Genoa", "Kobe"] { _ = remove_contract(hana.client, title) }
    expect left_over_for(selam.client) == [dawit_listed, "Hana for Almaz, 11 Mar 2027"]

    tab = selam.client.open_tab("/")
    tab.click("2 stand-ins whose contract was removed")
    expect found(tab, "Contract removed") == ["Hana", "Dawit"]
    tab.click("Columns")
    tab.click(role(:checkbox, "For contract"))
    expect found(tab, "Contract removed").is_empty() and found(tab, "Almaz") == ["Hana", "Dawit"]
  })
}

test "an appointment isn't listed while an absence makes a contract need it" with test_tabs {
  play(() => {
    Team { almaz, dawit, hana, selam } = set_up_stranded_hamburg()
    selam.client.send(saving("Hamburg", dawit, almaz, 10))
    _ = remove_contract(hana.client, "Hamburg")
    hana.client.send(keeping("Trieste", "50,000.00", 10, 10))
    expect left_over_for(selam.client) == [dawit_listed]

    expect hana.client.send(Server.absences.preview(in_march(10, 10), none)).stranded.is_empty()
    hana.client.send(going_away(10, 10))
    expect left_over_for(selam.client).is_empty()
    hana.client.send(Server.absences.remove(Seen.of(first_absence(hana.client))))
    expect left_over_for(selam.client) == [dawit_listed]
  })
}

test "a leftover appointment goes when its stand-in leaves" with test_tabs {
  play(() => {
    Team { almaz, dawit, hana, selam } = set_up_stranded_hamburg()
    selam.client.send(saving("Hamburg", dawit, almaz, 10))
    _ = remove_contract(hana.client, "Hamburg")
    selam.client.send(Server.people.set_role(dawit.id, :secretary))
    leaving = Server.people.set_disabled(dawit.id, true)
    expect entries_added(selam.client, () => selam.client.send(leaving)) == [
      "Selam: Took away Dawit's authority as Manager, Finance",
      "Selam: {dawit_removed}",
      "Selam: Removed Dawit as secretary",
      "Selam: Marked Dawit as having left",
    ]

    expect left_over_for(selam.client).is_empty() and appointed(selam.client).is_empty()
  })
}
