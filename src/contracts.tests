import tasks
import test_tabs { BrowserTab, css }
import server/scenarios { anonymous, becomes_true, checkpoint, kill, start, wait }
import /share/days { in_march, march, time_until_end_of }
import /share/money { dollars }
import ./absences
import ./helpers/requests {
  first_absence, going_away, keeping, remove_rule_for_large_amounts, retitling, titled,
}
import ./helpers/screens { column_texts, standings, type_days, verdict }
import ./helpers/staff { as_secretary, hire, set_authority, signed_in }
import ./helpers/teams { Team, set_up_contracts }
import ./history
import ./main { play }
import ./people

with scenarios

fn save_form(tab: BrowserTab, title: Str, amount: Str, first: Str, last: Str) {
  tab.type("Title", title)
  tab.type("Amount ($)", amount)
  tab.type("First day to sign", first)
  tab.type("Last day to sign", last)
  tab.click("Save")
}

test "someone adds a contract, changes it and removes it, with no history and no mail"
    with test_tabs {
  play(() => {
    hana = hire("Hana", :manager, "Export").client
    (changes, since) = (hana.send(Server.history.list()), checkpoint())
    tab = hana.open_tab("/")
    for step in ["Contracts", "Add a contract"] { tab.click(step) }
    save_form(tab, "Hamburg", "$50,000.01", "2027-03-10", "2027-03-12")
    expect tab.texts(css("tbody td"))[..4] == ["Hamburg", "$50,000.01", "10–12 Mar 2027", "Hana"]

    tab.click("Edit Hamburg")
    expect tab.value("Amount ($)") == "50,000.01"
    save_form(tab, "Bremen", "7.5", "2027-03-01", "2027-03-01")
    expect tab.texts(css("tbody td"))[..4] == ["Bremen", "$7.50", "1 Mar 2027", "Hana"]

    for step in ["Remove Bremen", "Remove"] { tab.click(step) }
    expect tab.is_visible("No contracts are waiting to be signed.")
    wait(1m)
    expect hana.send(Server.history.list()) == changes and since.outgoing_calls("MAIL").is_empty()
  })
}

test "a bad title, amount or run of days is refused in the form, and saves nothing" with test_tabs {
  play(() => {
    tab = as_secretary().open_tab("/contracts")
    (tenth, too_long) = ("2027-03-10", "ቡ".repeat(101))
    for (title, amount, first, last, message) in [
      ("   ", "100", tenth, tenth, "Enter a title of up to 100 characters."),
      (too_long[..], "100", tenth, tenth, "Enter a title of up to 100 characters."),
      ("Oslo", "0", tenth, tenth, "from $0.01 to $999,999,999,999.99"),
      ("Oslo", "10.001", tenth, tenth, "from $0.01 to $999,999,999,999.99"),
      ("Oslo", "100", tenth, "2027-03-09", "The last day can't be before the first."),
      ("Oslo", "100", "2027-02-27", "2027-02-28", "The last day has already passed."),
      ("Oslo", "100", "2027-03-01", "2027-04-01", "A contract can have 31 days at most."),
    ] {
      tab.click("Add a contract")
      save_form(tab, title, amount, first, last)
      expect tab.has_text(css("dialog"), message)
      tab.click("Cancel")
    }

    expect as_secretary().send(Server.contracts.list()).is_empty()
    for (first, last) in [("2027-03-01", "2027-03-31"), ("2027-02-27", "2027-03-01")] {
      tab.click("Add a contract")
      save_form(tab, "ቡ".repeat(100), "100", first, last)
    }

    expect column_texts(tab, 3) == ["27 Feb – 1 Mar 2027", "1–31 Mar 2027"]
  })
}

test "the server itself takes 31 days at most" {
  play(() => {
    statuses = ["2027-03-31", "2027-04-01"].map(last => {
      period = `{"first":"2027-03-01","last":"` + last + `"}`
      body = `{"details":{"title":"Oslo","amount":"1.00","period":` + period + "}}"
      Int(as_secretary().post("/_calls/contracts/add", body).status())
    })

    expect statuses == [200, 400]
  })
}

test "a visitor sees no contract, and a colleague sees them all but can't change one"
    with test_tabs {
  play(() => {
    dawit = set_up_contracts().dawit.client
    expect anonymous().send(Server.contracts.list()) fails e and e.kind is :signed_out
    expect not anonymous().open_tab("/contracts").screen().contains("Hamburg")

    tab = dawit.open_tab("/contracts")
    expect column_texts(tab, 1) == ["Trieste", "Hamburg"] and tab.count(css("tbody button")) == 0
    saved = titled(dawit, "Hamburg").saved
    expect dawit.send(retitling(saved, "Mine")) fails e and e.kind is :forbidden
    expect dawit.send(Server.contracts.remove(Seen.of(saved))) fails e and e.kind is :forbidden
    expect titled(dawit, "Hamburg").saved == saved
  })
}

test "a contract stays its owner's when a secretary edits it, and after the owner leaves"
    with test_tabs {
  play(() => {
    Team { hana, selam, .. } = set_up_contracts()
    _ = selam.client.send(retitling(titled(selam.client, "Hamburg").saved, "Bremen"))
    expect titled(hana.client, "Bremen").may_change
    selam.client.send(Server.people.set_disabled(hana.id, true))
    kill()
    start([])
    (tab, changes) = (selam.client.open_tab("/contracts"), selam.client.send(Server.history.list()))
    expect column_texts(tab, 1) == ["Trieste", "Bremen"]
      and column_texts(tab, 4) == ["Hana", "Hana"]

    expect standings(selam.client) == [
      "Trieste: Can be signed. Earliest on 10 Mar 2027",
      "Bremen: Can be signed. Earliest on 10 Mar 2027",
    ]

    for step in ["Remove Trieste", "Remove"] { tab.click(step) }
    expect column_texts(tab, 1) == ["Bremen"]
    expect selam.client.send(Server.history.list()) == changes
  })
}

test "a contract whose days have passed can be corrected, but not moved to another such day" {
  play(() => {
    _ = set_up_contracts()
    wait(12 * 24h)
    hana = signed_in("Hana")
    _ = hana.send(retitling(titled(hana, "Trieste").saved, "Genoa"))
    SavedContract { id, details } = titled(hana, "Genoa").saved
    moved = Details { ..details, period: in_march(10, 12) }
    expect hana.send(Server.contracts.update(id, Edit.of(details, moved))) fails e
      and e.message == "The last day has already passed."
  })
}

test "of an owner's and a secretary's edits at once, one is saved, and a stale removal is refused" {
  set_time_limit(120s)
  play(() => {
    Team { hana, selam, .. } = set_up_contracts()
    (clients, stale) = ([hana.client, selam.client], titled(hana.client, "Hamburg").saved)
    simulate(only: [], () => {
      replies = tasks.map_index(2, i => clients[i].post_call(retitling(stale, "Bremen {i}")))
      expect replies.count(reply => reply.status() == 200) == 1
    })

    expect clients[0].send(Server.contracts.remove(Seen.of(stale))) fails e
      and e.code == "changed_elsewhere"
  })
}

// ## Where each stands

test "a contract that can be signed links to the answer for its earliest day left" with test_tabs {
  play(() => {
    Team { almaz, hana, .. } = set_up_contracts()
    almaz.client.send(going_away(10, 11))
    tab = hana.client.open_tab("/contracts")
    tab.click("Add a contract")
    save_form(tab, "Oslo", "100", "2027-02-27", "2027-03-01")
    expect standings(hana.client) == [
      "Oslo: Can be signed. Earliest on 1 Mar 2027",
      "Trieste: Can be signed. Earliest on 10 Mar 2027",
      "Hamburg: Can be signed. Earliest on 12 Mar 2027",
    ]

    tab.click("Earliest on 12 Mar 2027")
    expect verdict(tab) == "2 signatures will do for $50,000.01 on 12 Mar 2027"
  })
}

test "at midnight in Addis Ababa a day is no longer left, and an overdue contract can be moved"
    with test_tabs {
  play(() => {
    set_up_contracts().almaz.client.send(going_away(11, 12))
    wait(time_until_end_of(march(10)) - 1m)
    expect standings(signed_in("Hana")) == [
      "Trieste: Can be signed. Earliest on 10 Mar 2027",
      "Hamburg: Can be signed. Earliest on 10 Mar 2027",
    ]

    wait(1m)
    expect standings(signed_in("Hana"))
      == ["Hamburg: Stranded. Next possible on 13 Mar 2027", "Trieste: Overdue. No days left"]
    wait(48h)
    hana = signed_in("Hana")
    expect standings(hana) == ["Trieste: Overdue. No days left", "Hamburg: Overdue. No days left"]

    tab = hana.open_tab("/contracts")
    tab.click("Edit Trieste")
    tab.type("Title", "Genoa")
    for step in ["Save", "Edit Genoa"] { tab.click(step) }
    save_form(tab, "Genoa", "50,000", "2027-03-15", "2027-03-15")
    expect standings(hana)
      == ["Hamburg: Overdue. No days left", "Genoa: Can be signed. Earliest on 15 Mar 2027"]
  })
}

test "a contract that no rule covers is stranded, until its amount is changed" with test_tabs {
  play(() => {
    Team { hana, selam, .. } = set_up_contracts()
    remove_rule_for_large_amounts(selam.client)
    expect standings(hana.client)[0] == "Hamburg: Stranded. No rule covers its amount"
    expect titled(hana.client, "Hamburg").standing == :stranded(false, none)

    tab = hana.client.open_tab("/contracts")
    tab.click("Edit Hamburg")
    tab.type("Amount ($)", "50,000")
    tab.click("Save")
    expect standings(hana.client)[1] == "Hamburg: Can be signed. Earliest on 10 Mar 2027"
  })
}

test "contracts that stand alike go by last day, and then by title in any capitals" with test_tabs {
  play(() => {
    Team { almaz, hana, selam, .. } = set_up_contracts()
    set_authority(selam.client, almaz.id, none)
    for (title, last) in [("bremen", 12), ("Oslo", 11), ("Hamburg", 12), ("Antwerp", 13)] {
      hana.client.send(keeping(title, "60,000", 9, last))
    }

    titles: List<Text> = ["Oslo", "bremen", "Hamburg", "Hamburg", "Antwerp"]
    expect standings(hana.client)[..5]
      == titles.map(title => "{title}: Stranded. No later day would work either")
  })
}

// ## On the other screens

test "the first screen lists just the stranded contracts, as soon as they are" with test_tabs {
  play(() => {
    Team { almaz, dawit, .. } = set_up_contracts()
    tab = dawit.client.open_tab("/")
    expect tab.count(css(".stranded")) == 0
    almaz.client.send(going_away(10, 12))
    expect becomes_true(15s, () => tab.is_visible("1 stranded contract"))
    expect tab.texts(css(".stranded :is(strong, small, .detail)"))
      == ["Hamburg", "$50,000.01 · 10–12 Mar 2027 · Hana", "Next possible on 13 Mar 2027"]
  })
}

test "the calendar has each contract on its last day, and says which are stranded" with test_tabs {
  play(() => {
    Team { almaz, dawit, .. } = set_up_contracts()
    almaz.client.send(going_away(10, 12))
    tab = dawit.client.open_tab("/calendar")
    expect [10, 11, 12].map(day => tab.texts(css(".day:nth-of-type({day}) .due")).join(""))
      == ["Trieste", "", "Stranded: Hamburg"]
    expect tab.attribute(css(".day:nth-of-type(12)"), "aria-label")
      == "12 Mar 2027. Nobody can sign: $50,000.01 and above. Stranded: Hamburg, last day to sign. Almaz is away"
    expect tab.texts(css(".contracts strong")) == ["Hamburg", "Trieste"]
    tab.click("Next month")
    expect tab.count(css(".due, .contracts")) == 0
  })
}

test "an answer for today or later can be kept, with its amount and day filled in" with test_tabs {
  play(() => {
    dawit = set_up_contracts().dawit.client
    tab = dawit.open_tab("/?day=2027-03-20")
    expect not tab.is_visible("Keep as a contract")
    tab.type("Amount in US dollars", "70")
    tab.click("Keep as a contract")
    tab.type("Last day to sign", "2027-03-25")
    tab.click("Cancel")
    tab.type("Signing date", "2027-02-28")
    expect not tab.is_visible("Keep as a contract")

    tab.type("Amount in US dollars", "1234.5")
    tab.type("Signing date", "2027-03-01")
    tab.click("Keep as a contract")
    expect ["Amount ($)", "First day to sign", "Last day to sign"].map(label => tab.value(label))
      == ["1,234.50", "2027-03-01", "2027-03-01"]
    tab.type("Title", "Oslo")
    tab.click("Save")
    expect tab.is_visible("It's been added to the contracts.")
    kept = titled(dawit, "Oslo")
    expect kept.owner == "Dawit"
      and kept.saved.details
        == Details { title: "Oslo", amount: dollars("1234.50"), period: in_march(1, 1) }
  })
}

// ## Before an absence is saved

fn previewed(tab: BrowserTab, first: Int, last: Int) -> List<Text> {
  type_days(tab, "{march(first)}", "{march(last)}")
  tab.texts(css("dialog .contracts :is(strong, small)"))
}

test "the preview names a contract whose last chance it takes, and its old days don't count"
    with test_tabs {
  play(() => {
    almaz = set_up_contracts().almaz.client
    trieste: Text = "Trieste: Can be signed. Earliest on 10 Mar 2027"
    expect standings(almaz) == [trieste, "Hamburg: Can be signed. Earliest on 10 Mar 2027"]

    tab = almaz.open_tab("/absences")
    tab.click("Add an absence")
    expect previewed(tab, 10, 11).is_empty()
    expect previewed(tab, 10, 12) == ["Hamburg", "$50,000.01 · 10–12 Mar 2027 · Hana"]
    tab.click("Save")
    expect standings(almaz) == ["Hamburg: Stranded. Next possible on 13 Mar 2027", trieste]

    tab.click("Edit 10–12 Mar 2027")
    expect previewed(tab, 10, 13) == ["Hamburg", "$50,000.01 · 10–12 Mar 2027 · Hana"]
    expect previewed(tab, 10, 11).is_empty()
    tab.click("Save")
    expect standings(almaz) == [trieste, "Hamburg: Can be signed. Earliest on 12 Mar 2027"]
  })
}

test "the preview leaves out a contract that's stranded already" with test_tabs {
  play(() => {
    Team { almaz, dawit, .. } = set_up_contracts()
    almaz.client.send(going_away(10, 12))
    tab = dawit.client.open_tab("/absences")
    tab.click("Add an absence")
    expect previewed(tab, 10, 12) == ["Trieste", "$50,000.00 · 10 Mar 2027 · Hana"]

    in_place_of_hers = Server.absences.preview(in_march(1, 1), first_absence(almaz.client).id)
    expect dawit.client.send(in_place_of_hers) fails e and e.kind is :forbidden
    expect dawit.client.send(Server.absences.impact(first_absence(almaz.client).id)) fails e
      and e.kind is :forbidden
  })
}

test "the preview goes by the days that are left" {
  play(() => {
    _ = set_up_contracts()
    wait(11 * 24h)
    named = signed_in("Almaz").send(Server.absences.preview(in_march(12, 12), none)).stranded
    expect named.map(it => it.saved.details.title) == ["Hamburg"]
  })
}

test "a screen that's left open moves on at midnight, though nobody saves anything" with test_tabs {
  play(() => {
    set_up_contracts().almaz.client.send(going_away(11, 12))
    wait(time_until_end_of(march(10)) - 10m)
    tab = signed_in("Hana").open_tab("/")
    wait(9m)
    expect tab.count(css(".stranded")) == 0
    wait(3m)
    expect tab.texts(css(".stranded strong")) == ["Hamburg"]
  })
}
