import calls { Edit, Seen }
import tasks
import test_tabs { BrowserTab, css }
import server/scenarios { TestClient, becomes_true, wait }
import /share/days { in_march }
import /share/money { dollars }
import ./absences
import ./contracts { Details }
import ./helpers/requests {
  first_absence, going_away, latest_change, offered, remove_rule_for_large_amounts, saving, titled,
}
import ./helpers/screens { column_texts, standings }
import ./helpers/staff { as_secretary, hire, invited }
import ./helpers/teams { Team, set_up_contracts }
import ./history
import ./main { play }
import ./people

with scenarios

const not_stranded = "That contract is no longer stranded, so nobody was appointed."
const no_help = "That would no longer save the contract, so nobody was appointed."

fn asking_about_hamburg() -> BrowserTab {
  tab = as_secretary().open_tab("/contracts")
  tab.click("Find a stand-in for Hamburg")
  tab
}

// How many appointments there are, and how many entries in the history.
fn counts(client: TestClient) -> (Int, Int) {
  (client.send(Server.stand_ins.list()).size, client.send(Server.history.list()).size)
}

test "the secretary is shown each offer and what it gives, and the owner can't see or choose one"
    with test_tabs {
  play(() => {
    Team { almaz, dawit, hana, .. } = set_up_contracts()
    almaz.client.send(going_away(10, 12))
    tab = asking_about_hamburg()
    expect not tab.is_visible("Find a stand-in for Trieste")
    expect tab.texts(css(".offers .name")) == ["Dawit", "Hana", "Selam"]
    expect tab.texts(css(".offers small")).all(text => text == "For Almaz, as Director, Board")
    expect tab.texts(css("dialog strong")) == ["10 Mar 2027"]
    expect tab.has_text(css("dialog"), "gets all of the colleague's authority for that day")

    expect not hana.client.open_tab("/contracts").screen().contains("Find a stand-in")
    id = titled(hana.client, "Hamburg").saved.id
    expect hana.client.send(Server.offers.list(id)) fails e and e.kind is :forbidden
    expect hana.client.send(saving("Hamburg", dawit, almaz, 10)) fails e and e.kind is :forbidden
  })
}

test "choosing an offer makes one appointment, for that day alone, and one entry" with test_tabs {
  play(() => {
    Team { almaz, dawit, selam, .. } = set_up_contracts()
    for person in [almaz, dawit] { person.client.send(going_away(10, 12)) }
    expect offered("Trieste")
      == ["Hana for Almaz on 10", "Selam for Almaz on 10", "Selam for Dawit on 10"]
    expect offered("Hamburg") == ["Selam for Almaz on 10"]

    (tab, (_, entries)) = (asking_about_hamburg(), counts(selam.client))
    tab.set_network(each(:ok, :lost_reply(1), :repeat(5s)))
    tab.click("Appoint Selam for Almaz on 10 Mar 2027")
    wait(45s)
    expect tab.count(css("dialog")) == 0 and counts(selam.client) == (1, entries + 1)
    expect latest_change(selam.client) == "Appointed Selam as stand-in for Almaz, 10 Mar 2027"
    expect column_texts(selam.client.open_tab("/stand-ins"), 3) == ["10 Mar 2027"]
    expect standings(selam.client) == [
      "Trieste: Can be signed. Earliest on 10 Mar 2027",
      "Hamburg: Can be signed. Earliest on 10 Mar 2027",
    ]
  })
}

test "an offer that an absence overtakes is refused, and the next day's takes its place"
    with test_tabs {
  play(() => {
    Team { almaz, dawit, hana, selam } = set_up_contracts()
    for person in [almaz, dawit] { person.client.send(going_away(10, 12)) }
    (tab, before) = (asking_about_hamburg(), counts(selam.client))
    tab.set_network(:late_request(5s))
    tab.click("Appoint Selam for Almaz on 10 Mar 2027")
    hana.client.send(going_away(10, 10))
    expect becomes_true(15s, () => tab.screen().contains(no_help))
    expect counts(selam.client) == before and offered("Hamburg") == ["Selam for Almaz on 11"]
    expect becomes_true(15s, () => tab.is_visible("Appoint Selam for Almaz on 11 Mar 2027"))

    hers = first_absence(hana.client)
    longer = absences.Details { period: in_march(10, 12), note: "" }
    _ = hana.client.send(Server.absences.update(hers.id, Edit.of(hers.details, longer)))
    expect becomes_true(15s, () => tab.has_text(css("dialog"), "No single appointment would do"))

    // A copy of the choice is still on its way.
    wait(2m)
    expect counts(selam.client) == before
  })
}

test "a choice is refused once the contract, the stand-in or the date has moved on" {
  play(() => {
    Team { almaz, dawit, hana, selam } = set_up_contracts()
    almaz.client.send(going_away(10, 14))
    (choice, saved) = (saving("Hamburg", dawit, almaz, 10), titled(hana.client, "Hamburg").saved)
    (what, message) = each(
      ("smaller", not_stranded),
      ("removed", not_stranded),
      ("covered", not_stranded),
      ("moved", no_help),
      ("left", no_help),
      ("too late", no_help),
    )
    smaller = Details { ..saved.details, amount: dollars("100") }
    moved = Details { ..saved.details, period: in_march(11, 14) }
    match what {
      "smaller" =>
        _ = hana.client.send(Server.contracts.update(saved.id, Edit.of(saved.details, smaller)))
      "moved" =>
        _ = hana.client.send(Server.contracts.update(saved.id, Edit.of(saved.details, moved)))
      "removed" => _ = hana.client.send(Server.contracts.remove(Seen.of(saved)))
      "covered" => selam.client.send(saving("Hamburg", hana, almaz, 12))
      "left" => selam.client.send(Server.people.set_disabled(dawit.id, true))
      else => wait(10 * 24h)
    }

    before = counts(as_secretary())
    expect as_secretary().send(choice) fails e and e.message == message
    expect counts(as_secretary()) == before
  })
}

test "an overdue contract has no offers, and nor has one that no rule covers" {
  play(() => {
    Team { almaz, selam, .. } = set_up_contracts()
    almaz.client.send(going_away(10, 12))
    if each(true, false) { wait(12 * 24h) } else { remove_rule_for_large_amounts(selam.client) }
    expect offered("Hamburg").is_empty() and offered("Trieste").is_empty()
  })
}

test "signers come first, then names in any capitals, and a leaver is never offered" {
  play(() => {
    Team { almaz, selam, .. } = set_up_contracts()
    _ = (invited("Abebe"), hire("eden", :manager, "Export"))
    selam.client.send(Server.people.invite("Biruk", "biruk@example.com"))
    selam.client.send(Server.people.set_disabled(invited("Chala").1, true))
    almaz.client.send(going_away(10, 12))
    expect offered("Hamburg")
      == ["Dawit", "eden", "Hana", "Abebe", "Biruk", "Selam"].map(name => "{name} for Almaz on 10")
  })
}

test "of two secretaries who choose different offers at once, just one appoints anyone" {
  set_time_limit(120s)
  play(() => {
    Team { almaz, dawit, hana, selam } = set_up_contracts()
    almaz.client.send(going_away(10, 12))
    clients = [copy selam.client, invited("Meron", :secretary).0]
    choices = [saving("Hamburg", dawit, almaz, 10), saving("Hamburg", hana, almaz, 10)]
    simulate(only: [], () => {
      replies = tasks.map_index(2, i => clients[i].post_call(choices[i]))
      expect replies.map(reply => reply.status()).sorted() == [200, 400]
    })

    expect counts(selam.client).0 == 1
  })
}
