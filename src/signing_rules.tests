import test_tabs { css }
import server/scenarios { TestClient }
import /share/money { band }
import /share/policy { Place }
import ./helpers/requests { going_away, latest_change, record_rules }
import ./helpers/screens { column_texts }
import ./helpers/staff { as_secretary, hire }
import ./history
import ./main { play }
import ./planning/groups { director, manager, usual_rules }

with scenarios

fn first_rule(client: TestClient) -> SavedRule {
  copy client.send(Server.signing_rules.list()).rules[0].saved
}

test "the secretary records a rule, and is told while too few people could meet it" with test_tabs {
  play(() => {
    _ = (hire("Hana", :manager, "Export"), hire("Yonas", :manager, "Export"))
    tab = as_secretary().open_tab("/rules")
    expect tab.is_visible("There are no rules yet, so nobody can sign anything.")
    for step in ["Add a rule", "One more signer", "One more signer"] { tab.click(step) }
    expect tab.is_disabled("One more signer")
    tab.type("Lowest amount ($)", "0.01")
    tab.type("Highest amount ($)", "50,000")
    for step in ["One fewer", "Each from a different department", "Save"] { tab.click(step) }
    expect column_texts(tab, 1) == ["Up to $50,000.00"]
    expect tab.is_visible("Too few people have this authority")

    // The warnings are about a day with everyone in, so his absence makes no difference.
    hire("Dawit", :manager, "Finance").client.send(going_away(1, 1))
    tab.reload()
    expect column_texts(tab, 2) == ["Two managers from different departments"]
    expect tab.texts(css(".standing-gaps strong")) == ["$50,000.01 and above"]
  })
}

test "a change that leaves one cent uncovered is pointed out" with test_tabs {
  play(() => {
    _ = (hire("Almaz", :director, "Board"), hire("Dawit", :manager, "Finance"))
    record_rules(usual_rules())
    tab = as_secretary().open_tab("/rules")
    expect tab.count(css(".standing-gaps")) == 0
    tab.click("Edit $50,000.01 and above: One director and one manager")
    tab.type("Lowest amount ($)", "50,000.02")
    tab.type("Signer 2", "Director or manager")
    tab.type("Signer 2's department", "Finance")
    tab.click("Save")
    expect tab.texts(css(".standing-gaps strong")) == ["Exactly $50,000.01"]

    for step in ["Remove Up to $50,000.00: Two managers from different departments", "Remove"] {
      tab.click(step)
    }

    expect column_texts(tab, 2)
      == ["One director", "One director and one director or manager from Finance"]
    expect latest_change(as_secretary())
      == "Removed the rule “Up to $50,000.00: Two managers from different departments”"
  })
}

test "a band that's upside down or finer than a cent is explained" with test_tabs {
  play(() => {
    tab = as_secretary().open_tab("/rules")
    tab.click("Add a rule")
    tab.type("Lowest amount ($)", "100.005")
    tab.click("Save")
    expect tab.has_text(css("dialog"), "dollars and cents, such as 25,000.00")
    tab.type("Lowest amount ($)", "100")
    tab.type("Highest amount ($)", "99.99")
    tab.click("Save")
    expect tab.has_text(css("dialog"), "The highest amount can't be below the lowest.")
  })
}

test "a band from zero is refused with the range of amounts, and one from a cent is saved"
    with test_tabs {
  play(() => {
    tab = as_secretary().open_tab("/rules")
    tab.click("Add a rule")
    (lowest, highest) = each(("0", "10,000"), ("0.00", "10,000"), ("0.01", "0"))
    tab.type("Lowest amount ($)", lowest)
    tab.type("Highest amount ($)", highest)
    tab.click("Save")
    expect tab.has_text(css("dialog"), "from $0.01 to $999,999,999,999.99")
    tab.type("Lowest amount ($)", "0.01")
    tab.type("Highest amount ($)", "10,000")
    tab.click("Save")
    expect column_texts(tab, 1) == ["Up to $10,000.00"]
  })
}

test "a director can read the rules, but can't change them" with test_tabs {
  play(() => {
    almaz = hire("Almaz", :director, "Board").client
    record_rules(usual_rules())
    tab = almaz.open_tab("/rules")
    expect column_texts(tab, 1).size == 3 and tab.count(css("main button")) == 0

    (saved, hers) = (first_rule(almaz), Rule { band: band("0.01"), places: [director] })
    expect almaz.send(Server.signing_rules.add(hers)) fails e and e.kind is :forbidden
    expect almaz.send(Server.signing_rules.update(saved.id, Edit.of(saved.rule, hers))) fails e
      and e.kind is :forbidden
    expect almaz.send(Server.signing_rules.remove(Seen.of(saved))) fails e and e.kind is :forbidden
  })
}

test "a screen that's out of date can't overwrite or remove a rule" {
  play(() => {
    record_rules(usual_rules())
    secretary = as_secretary()
    stale = first_rule(secretary)
    (wider, narrower) =
      (Rule { ..stale.rule, band: band("0.01") }, Rule { ..stale.rule, band: band("1", "2") })
    _ = secretary.send(Server.signing_rules.update(stale.id, Edit.of(stale.rule, wider)))
    expect secretary.send(
      Server.signing_rules.update(stale.id, Edit.of(stale.rule, narrower))
    ) fails e and e.code == "changed_elsewhere"
    expect secretary.send(Server.signing_rules.remove(Seen.of(stale))) fails e
      and e.code == "changed_elsewhere"

    nowhere = Rule { band: band("1"), places: [Place { office: none, department_id: "gone" }] }
    expect secretary.send(Server.signing_rules.add(nowhere)) fails e
      and e.message == "That department has been removed."
  })
}

test "the server only takes a rule for one to three people" {
  play(() => {
    statuses = [0, 1, 3, 4].map(count => {
      places = List<Text>.filled(count, `{"office":"manager"}`).join(",")
      body = `{"rule":{"band":{"from":"1.00"},"places":[` + places + "]}}"
      Int(as_secretary().post("/_calls/signing_rules/add", body).status())
    })

    expect statuses == [400, 200, 200, 400]
  })
}

test "a tick that's left on a rule for one signer isn't a change" with test_tabs {
  play(() => {
    // An earlier release saved the tick.
    different_departments = each(false, true)
    record_rules([Rule { band: band("0.01", "50000"), places: [director], different_departments }])
    (secretary, editing) = (as_secretary(), "Edit Up to $50,000.00: One director")
    (tab, changes) = (secretary.open_tab("/rules"), secretary.send(Server.history.list()))
    (more, tick) = ("One more signer", "Each from a different department")
    for step in [editing, "Save", editing, more, tick, "One fewer", "Save"] { tab.click(step) }
    expect secretary.send(Server.history.list()) == changes and not tab.is_visible("Save")

    for step in [editing, more] { tab.click(step) }
    if not tab.is_checked(tick) { tab.click(tick) }
    tab.click("Save")
    expect secretary.send(Server.history.list()).size == changes.size + 1
    expect secretary.send(Server.signing_rules.list()).rules.map(it => it.signers)
      == ["One director and one manager, each from a different department"]
  })
}

// The 28 rules of up to three directors and managers.
fn small_rules() -> List<Rule> {
  var all = List<Rule>()
  for size in 1..=3 {
    for bits in 0..(1 << size) {
      places = List.filled_by(size, i => if (bits >> i) & 1 == 0 { director } else { manager })
      for different_departments in [false, true] {
        all.push(Rule { band: band("1"), places, different_departments })
      }
    }
  }

  all
}

fn words_of(rule: Rule) -> Text { "{rule.band.label()}: {rule.signers_label(id => Text(id))}" }

test "an edit from any rule to any other is saved and recorded just when the words change" {
  set_time_limit(120s)
  play(() => {
    (secretary, before) = (as_secretary(), copy small_rules()[each(0..28)])
    for after in small_rules() + [Rule { ..before, band: band("1", "2") }] {
      record_rules([copy before])
      (id, added) = (first_rule(secretary).id, latest_change(secretary))
      saved = secretary.send(Server.signing_rules.update(id, Edit.of(before, after)))
      is_changed = words_of(after) != words_of(before)
      expect latest_change(secretary)
        == if is_changed {
          "Changed the rule “{words_of(before)}” to “{words_of(after)}”"
        } else {
          added
        }

      expect saved == if is_changed { after } else { before }
      expect first_rule(secretary).rule == saved
      secretary.send(Server.signing_rules.remove(Seen.of(first_rule(secretary))))
    }
  })
}
