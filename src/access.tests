import calls { Edit, Seen }
import server/access_test { Customer }
import server/scenarios { TestClient, anonymous }
import server/two_worlds
import /share/days { in_march, march }
import /share/money { band }
import /share/policy { Place, Rule }
import ./absences { Details, OwnAbsence }
import ./calendar
import ./contracts
import ./directory
import ./helpers/requests { first_absence, going_away, keeping, record_rules, retitling, titled }
import ./helpers/staff { Employee, as_secretary, hire, invited }
import ./main { play }
import ./offers
import ./people
import ./planning/groups { usual_rules }
import ./signing_rules
import ./stand_ins

// This finds each export by itself, and fails if a user can see or change what's another's, or use
// what's only for the secretary.
test "each route keeps users apart" with scenarios {
  set_time_limit(5m)
  access_test.run(play, set_up_users, [
    :shared("/_calls/reset/*"),
    :shared("/_calls/departments/list"),
    :shared("/_calls/directory/list"),
    :shared("/_calls/history/list"),
    :shared("/_calls/calendar/ahead"),
    :shared("/_calls/calendar/month"),
    :shared("/_calls/planner/plan"),
    :shared("/_calls/stand_ins/list"),
    :shared("/_calls/signing_rules/list"),
    :shared("/_calls/contracts/list"),
    :shared_reply("/_calls/absences/preview"),
    :shared_reply("/_calls/absences/impact"),
  ])
}

// The test above lets a `:shared` route send anything. This one plays a scene twice, changing only
// a secret, and fails if any route then sends an outsider something different.
test "only the secretary can tell what a member's email address is" with scenarios {
  set_time_limit(5m)
  two_worlds.run(play, worlds => {
    (secretary, Employee { client: bo, id: bo_id }) =
      (as_secretary(), hire("bo", :manager, "Export"))
    record_rules(usual_rules())
    _ = worlds.secretly_either(
      owner: secretary,
      outsiders: [bo, anonymous()],
      () => secretary.post_call(Server.people.invite("Ann", "ann@example.com")),
      () => secretary.post_call(Server.people.invite("Ann", "amy@example.com")),
    )

    preview_absences(bo)

    // The test can't make up arguments for these three.
    ann_id = copy bo.send(Server.directory.list())[0].id
    saved = copy bo.send(Server.signing_rules.list()).rules[0].saved
    contract_id = titled(bo, "Hamburg").saved.id
    for outsider in [bo, anonymous()] {
      _ = outsider.post_call(Server.stand_ins.appoint(ann_id, bo_id, march(1), none))
      _ = outsider.post_call(Server.offers.choose(contract_id, ann_id, bo_id, march(10)))
      _ = outsider.post_call(Server.signing_rules.update(saved.id, Edit.of(saved.rule, saved.rule)))
    }
  })
}

test "a colleague can't tell what the note on an absence says" with scenarios {
  set_time_limit(5m)
  two_worlds.run(play, worlds => {
    (hana, dawit) =
      (hire("Hana", :manager, "Export").client, hire("Dawit", :director, "Board").client)
    _ = worlds.secretly_either(
      owner: hana,
      outsiders: [dawit, anonymous()],
      () => hana.post_call(going_away(1, 31, "In hospital")),
      () => hana.post_call(going_away(1, 31, "")),
    )

    preview_absences(dawit)
  })
}

test "a colleague can't tell what a note was changed to" with scenarios {
  set_time_limit(5m)
  two_worlds.run(play, worlds => {
    (hana, dawit) =
      (hire("Hana", :manager, "Export").client, hire("Dawit", :director, "Board").client)
    hana.send(going_away(1, 31, "Sidama"))
    OwnAbsence { id, details } = first_absence(hana)
    (ill, blank) = (Details { ..details, note: "In hospital" }, Details { ..details, note: "" })
    _ = worlds.secretly_either(
      owner: hana,
      outsiders: [dawit, anonymous()],
      () => hana.post_call(Server.absences.update(id, Edit.of(details, ill))),
      () => hana.post_call(Server.absences.update(id, Edit.of(details, blank))),
    )

    preview_absences(dawit)
  })
}

// Gives the preview a gap and a contract to show, so that the tests above reach both of its parts.
fn preview_absences(outsider: TestClient) {
  as_secretary()
    .send(Server.signing_rules.add(Rule { band: band("0.01"), places: [Place { office: none }] }))
  outsider.send(keeping("Hamburg", "100", 10, 12))
  preview = outsider.send(Server.absences.preview(in_march(1, 31), none))
  expect not preview.shortfalls.is_empty() and preview.stranded.size == 1
}

const needs_an_account = "/_calls/* except /_calls/account/sign_in /_calls/reset/* /_calls/sign_out"

// This is called for each of two users, on one server.
fn set_up_users(name: Str) -> Customer {
  (user, signed_out, secretary) = (invited(name).0, invited("old-{name}").0, as_secretary())
  expect signed_out.post("/_calls/sign_out", "").status() == 204

  // The test tries each route by itself. With no set_disabled here to copy, it would make one up
  // for the spare, who'd then be gone before `leavers` had seen what they could use.
  (leaver, leaver_id) = invited("left-{name}", :secretary)
  secretary.send(Server.people.set_disabled(leaver_id, true))
  (spare, spare_id) = invited("spare-{name}", :secretary)
  secretary.send(Server.people.invite("new-{name}", "new-{name}@example.com"))

  // The test copies these requests. The first absence is removed so that its copy won't overlap it.
  user.send(going_away(20, 21))
  user.send(Server.absences.remove(Seen.of(first_absence(user))))
  user.send(going_away(1, 3, "{name}'s dentist"))
  for title in ["{name}'s lot", "{name}'s sample"] { user.send(keeping(title, "100", 1, 3)) }
  _ = user.send(retitling(titled(user, "{name}'s lot").saved, "{name}'s first lot"))
  _ = user.send(Server.contracts.remove(Seen.of(titled(user, "{name}'s sample").saved)))
  _ = user.send(Server.calendar.month(march(1).year_month()))
  Customer {
    people: [user],
    staff: [copy secretary],
    staff_only: [
      "/_calls/people/*",
      "/_calls/offers/*",
      "/_calls/directory/update",
      "/_calls/stand_ins/* except /_calls/stand_ins/list",
      "/_calls/signing_rules/* except /_calls/signing_rules/list",
      "/_calls/departments/* except /_calls/departments/list",
    ],
    refused: [(signed_out, needs_an_account), (leaver, needs_an_account)],
    leavers: [(spare, secretary.new_call(Server.people.set_disabled(spare_id, true)))],
  }
}
