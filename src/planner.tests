import test_tabs { BrowserTab, css }
import server/scenarios
import /share/money { band }
import /share/policy { Rule }
import ./helpers/requests { appointing, going_away, record_rules }
import ./helpers/screens { standings, verdict }
import ./helpers/staff { as_secretary, hire, signed_in }
import ./helpers/teams { Team, set_up_stranded_hamburg, set_up_team_with_yonas }
import ./main { play }
import ./people
import ./planning/groups { manager, usual_rules }

with scenarios

fn names(tab: BrowserTab) -> Text { tab.texts(css(".groups .name")).join(" ") }

test "the groups change at the cent where the bands meet" with test_tabs {
  play(() => {
    tab = set_up_team_with_yonas().hana.client.open_tab("/")
    tab.type("Amount in US dollars", "50,000")
    expect verdict(tab) == "1 signature will do for $50,000.00 on 1 Mar 2027"
    expect tab.texts(css(".answer h3")) == ["1 smallest group", "2 larger groups of 2, also valid"]
    expect names(tab) == "Almaz Dawit Hana Dawit Yonas"
    expect tab.texts(css(".smallest .rule")) == ["One director"]

    tab.type("Amount in US dollars", "50000.01")
    expect verdict(tab) == "2 signatures will do for $50,000.01 on 1 Mar 2027"
    expect names(tab) == "Almaz Dawit Almaz Hana Almaz Yonas"

    tab.type("Amount in US dollars", "50000.001")
    expect names(tab) == ""
      and tab.is_visible(
        "Enter dollars and cents, such as 25,000.00. Amounts run from $0.01 to $999,999,999,999.99."
      )
  })
}

test "zero and a trillion are each refused with the range of amounts" with test_tabs {
  play(() => {
    tab = as_secretary().open_tab("/")
    tab.type("Amount in US dollars", each("0", "1,000,000,000,000"))
    expect tab.has_text(css(".question"), "from $0.01 to $999,999,999,999.99")
      and verdict(tab) == ""
  })
}

test "a stand-in is named as one, and fills only one place" with test_tabs {
  play(() => {
    team = set_up_team_with_yonas()
    as_secretary().send(appointing(team.hana, team.almaz))
    for name in ["Almaz", "Yonas"] { signed_in(name).send(going_away(10, 12)) }
    tab = team.dawit.client.open_tab("/?amount=60000")
    tab.type("Signing date", "2027-03-12")
    expect tab.is_visible("3 Megabit 2019 E.C.")
    expect names(tab) == "Hana Dawit"
    expect tab.texts(css(".groups small")) == ["For Almaz, as Director, Board", "Manager, Finance"]
    expect tab.texts(css(".away .name")) == ["Almaz", "Yonas"]
    expect tab.texts(css(".away .badge")) == ["Covered by Hana", "No stand-in"]
  })
}

test "when nobody can sign, it says what's needed and offers the next day" with test_tabs {
  play(() => {
    team = set_up_team_with_yonas()
    team.almaz.client.send(going_away(10, 12))
    tab = team.hana.client.open_tab("/?day=2027-03-10")
    expect tab.texts(css(".tiers .band")) == ["Up to $50,000.00", "$50,000.01 and above"]
    expect tab.texts(css(".tiers .badge")) == ["2 signatures", "Nobody can sign"]
    tab.click(css(".tiers .gap"))
    expect verdict(tab) == "Nobody can sign for $50,000.01 on 10 Mar 2027"
    expect tab.is_visible("It takes one director and one manager.")
    tab.click("Next possible on 13 Mar 2027")
    expect verdict(tab) == "2 signatures will do for $50,000.01 on 13 Mar 2027"
    expect tab.value("Signing date") == "2027-03-13" and tab.is_visible("Everyone is in.")
  })
}

test "when nobody will be able to sign, it says so and offers no day" with test_tabs {
  play(() => {
    _ = hire("Hana", :manager, "Export")
    record_rules(usual_rules())
    tab = as_secretary().open_tab("/")
    tab.click(css(".tiers .band", text: "Up to $50,000.00"))
    expect verdict(tab) == "Nobody can sign for $50,000.00 on 1 Mar 2027"
    expect tab.is_visible("No later day would work either, as things stand.")
  })
}

test "an amount with no rule, and a day that has passed, are each explained" with test_tabs {
  play(() => {
    tab = as_secretary().open_tab("/?amount=5&day=2027-02-28")
    expect tab.is_visible("No signing rule covers this amount.") and tab.is_visible("No rule")
    expect tab.screen().contains("That day has passed.")
    tab.type("Signing date", "2027-03-01")
    expect not tab.screen().contains("That day has passed.")
  })
}

test "a note is shown to its writer and the secretary, and to nobody else" with test_tabs {
  play(() => {
    team = set_up_team_with_yonas()
    team.hana.client.send(going_away(1, 2, "Dentist"))
    for reader in [team.hana.client, as_secretary()] {
      expect reader.open_tab("/").texts(css(".away small"))
        == ["Manager, Export · 1–2 Mar 2027 · Dentist"]
    }

    expect team.almaz.client.open_tab("/").texts(css(".away small"))
      == ["Manager, Export · 1–2 Mar 2027"]
  })
}

test "the note of someone who has left is kept, and isn't shown even to the secretary" {
  play(() => {
    (secretary, hana) = (as_secretary(), hire("Hana", :manager, "Export"))
    hana.client.send(going_away(1, 2, "Dentist"))
    for has_left in [true, false] {
      secretary.send(Server.people.set_disabled(hana.id, has_left))
      expect secretary.post_call(Server.planner.plan(none, none, 1)).contains("Dentist") != has_left
    }
  })
}

test "a long list of groups is counted in full, and shown on request" with test_tabs {
  play(() => {
    for name in ["A", "B", "C", "D", "E", "F"] { _ = hire(name, :manager, "Export") }
    record_rules([Rule { band: band("1"), places: [manager, manager, manager] }])
    tab = as_secretary().open_tab("/?amount=1")
    expect tab.is_visible("20 smallest groups") and tab.count(css(".groups li")) == 12
    tab.click("Show more groups of 3")
    expect tab.count(css(".groups li")) == 20 and not tab.is_visible("Show more groups of 3")
  })
}

test "the planner and a stranded contract give the same next possible day" with test_tabs {
  play(() => {
    Team { almaz, hana, selam, .. } = set_up_stranded_hamburg()
    for (client, change, day) in [
      (almaz.client, going_away(13, 15), 16),
      (selam.client, appointing(selam, almaz, 14, 14), 14),
      (selam.client, going_away(14, 14), 16),
    ] {
      client.send(change)
      next = "Next possible on {day} Mar 2027"
      expect hana.client.open_tab("/?amount=50000.01&day=2027-03-10").has_text(css(".answer"), next)
      expect standings(hana.client) == ["Hamburg: Stranded. {next}"]
    }
  })
}
