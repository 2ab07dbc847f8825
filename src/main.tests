// Scenes run the real main on a simulated network, disk and clock. Those here are about what
// happens between people, and between them and the server.
import calls { Edit, Seen }
import tasks
import test_tabs { css }
import server/scenarios { anonymous, becomes_true, kill, start, wait }
import /share/days { in_march }
import /share/money { Amount, max_cents }
import ./absences { Details }
import ./calendar
import ./directory
import ./helpers/requests { appointing, first_absence, going_away }
import ./helpers/screens { type_days, verdict }
import ./helpers/staff { as_secretary, invited }
import ./helpers/teams { set_up_team_with_yonas }
import ./history
import ./people
import ./planner
import ./signing_rules
import ./stand_ins

// Starts the server and runs a scene.
pub fn play(scene: fn()) {
  settings: [Str] = [
    "ADMIN_EMAIL=secretary@example.com",
    "ADMIN_PASSWORD=a-password",
    "SMTP={scenarios.mail_relay_address("smtp")}",
    "MAIL_FROM=app@example.com",
    "SITE_URL=https://app.example",
  ]

  scenarios.run(main, settings: settings, scene)
}

test "a visitor is shown the sign-in form, and the server tells them nothing"
    with scenarios, test_tabs {
  play(() => {
    visitor = anonymous()
    expect visitor.open_tab("/calendar").is_visible("Sign in")
    expect visitor.send(Server.planner.plan(none, none, 1)) fails e and e.kind is :signed_out
    expect visitor.send(Server.calendar.month(none)) fails e and e.kind is :signed_out
    expect visitor.send(Server.directory.list()) fails e and e.kind is :signed_out
    expect visitor.send(going_away(1, 2)) fails e and e.kind is :signed_out
  })
}

test "an answer that's on the screen changes when a signer goes away" with scenarios, test_tabs {
  play(() => {
    team = set_up_team_with_yonas()
    tab = team.hana.client.open_tab("/?amount=60000")
    team.almaz.client.send(going_away(1, 1))
    expect becomes_true(15s, () => verdict(tab) == "Nobody can sign for $60,000.00 on 1 Mar 2027")
  })
}

test "each field for an amount answers one that's out of range with the ends that it accepts"
    with scenarios, test_tabs {
  play(() => {
    (address, field) = each(
      ("/", "Amount in US dollars"),
      ("/rules", "Lowest amount ($)"),
      ("/rules", "Highest amount ($)"),
    )

    (lowest, highest) = (Amount { cents: 1 }.label(), Amount { cents: max_cents }.label())
    zeros: List<Text> = ["0", "000", "0.0", " $0.00 "]
    too_large =
      [max_cents / 100 + 1, Int.max_value()].flat_map(n => ["{n}", "${n.with_commas()}.00", "{n}0"])
    tab = as_secretary().open_tab(address)
    for typed in zeros + too_large + [lowest, highest] {
      if address == "/rules" {
        tab.click("Add a rule")
        tab.type("Lowest amount ($)", lowest)
      }

      tab.type(field, typed)
      if address == "/rules" { tab.click("Save") }
      is_explained = tab.screen().contains("from {lowest} to {highest}")
      expect is_explained == (typed != lowest and typed != highest)
      if tab.is_visible("Cancel") { tab.click("Cancel") }
    }
  })
}

test "of overlapping absences that are sent at once, one of each person's is saved" with scenarios {
  set_time_limit(120s)
  play(() => {
    clients = [invited("Hana").0, invited("Dawit").0]
    simulate(only: [], () => {
      replies = tasks.map_index(4, i => clients[i % 2].post_call(going_away(10 + i, 20)))
      expect replies.count(reply => reply.status() == 200) == 2
    })

    for client in clients { expect client.send(Server.absences.mine()).size == 1 }
  })
}

test "someone who is appointed by one secretary as another sees them off isn't left a stand-in"
    with scenarios {
  set_time_limit(120s)
  play(() => {
    team = set_up_team_with_yonas()
    (first, second) = (as_secretary(), invited("Meron", :secretary).0)
    simulate(only: [], () => {
      replies = tasks.map_index(2, i => {
        if i == 0 {
          first.post_call(appointing(team.hana, team.almaz))
        } else {
          second.post_call(Server.people.set_disabled(team.hana.id, true))
        }
      })

      expect replies[1].status() == 200
    })

    expect first.send(Server.stand_ins.list()).is_empty()
  })
}

test "a secretary who is replaced while filling in a form can't save it" with scenarios, test_tabs {
  play(() => {
    (selam, id) = invited("Selam", :secretary)
    tab = selam.open_tab("/rules")
    tab.click("Add a rule")
    tab.type("Lowest amount ($)", "1")
    tab.set_network(:late_request(5s))
    tab.click("Save")
    as_secretary().send(Server.people.set_role(id, :member))
    wait(30s)
    expect as_secretary().send(Server.signing_rules.list()).rules.is_empty()
    expect tab.screen().contains("You don't have permission to do that.")
  })
}

test "an absence that was changed on a phone isn't overwritten or removed from a laptop"
    with scenarios {
  play(() => {
    (hana, _) = invited("Hana")
    hana.send(going_away(10, 12))
    stale = first_absence(hana)
    (longer, shorter) = (
      Details { period: in_march(10, 20), note: "" },
      Details { period: in_march(10, 10), note: "" },
    )
    _ = hana.send(Server.absences.update(stale.id, Edit.of(stale.details, longer)))
    expect hana.send(Server.absences.update(stale.id, Edit.of(stale.details, shorter))) fails e
      and e.code == "changed_elsewhere"
    expect hana.send(Server.absences.remove(Seen.of(stale))) fails e
      and e.code == "changed_elsewhere"
  })
}

test "an absence is saved once and without complaint, whatever the network does"
    with scenarios, test_tabs {
  play(() => {
    tab = invited("Hana").0.open_tab("/absences")
    tab.click("Add an absence")
    type_days(tab, "2027-03-10", "2027-03-12")
    tab.set_network(each(:lost_request(1), :lost_reply(1), :repeat(5s)))
    tab.click("Save")
    wait(45s)
    expect tab.texts(css(".period")) == ["10–12 Mar 2027"] and tab.count(css("dialog")) == 0
  })
}

test "the answers and the history are the same after the server is killed"
    with scenarios, test_tabs {
  play(() => {
    team = set_up_team_with_yonas()
    team.almaz.client.send(going_away(1, 9))
    as_secretary().send(appointing(team.hana, team.almaz, 5))
    changes = team.hana.client.send(Server.history.list())
    kill()
    start([])
    expect team.hana.client.send(Server.history.list()) == changes
    expect team.hana.client.open_tab("/?amount=60000").is_visible("Next possible on 5 Mar 2027")
  })
}
