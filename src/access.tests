import calls { Seen }
import server/access_test { Customer }
import server/scenarios { anonymous }
import server/two_worlds
import /share/days { march }
import ./absences { first_absence, going_away }
import ./account { as_secretary }
import ./directory { hire }
import ./main { play }
import ./people { invited }
import ./calendar

// This finds each export by itself, and fails if a user can see or change what's another's, or use
// what's only for the secretary.
test "each route keeps users apart" with scenarios {
  set_time_limit(5m)
  access_test.run(play, set_up_users, [
    :shared("/_calls/reset/*"), :shared("/_calls/departments/list"),
    :shared("/_calls/directory/list"), :shared("/_calls/history/list"),
    :shared("/_calls/calendar/ahead"), :shared("/_calls/calendar/month"),
    :shared("/_calls/planner/plan"), :shared("/_calls/stand_ins/list"),
    :shared("/_calls/signing_rules/list"),
  ])
}

// The test above lets a `:shared` route send anything. This one plays a scene twice, changing only
// a secret, and fails if any route then sends an outsider something different.
test "only the secretary can tell what a member's email address is" with scenarios {
  set_time_limit(5m)
  two_worlds.run(play, worlds => {
    (secretary, (bo, _)) = (as_secretary(), invited("bo"))
    _ = worlds.secretly_either(
      owner: secretary,
      outsiders: [bo, anonymous()],
      () => secretary.post_call(Server.people.invite("Ann", "ann@example.com")),
      () => secretary.post_call(Server.people.invite("Ann", "amy@example.com")),
    )
  })
}

test "a colleague can't tell what the note on an absence says" with scenarios {
  set_time_limit(5m)
  two_worlds.run(play, worlds => {
    (hana, dawit) =
      (hire("Hana", :manager, "Export").client, hire("Dawit", :director, "Board").client)
    _ = worlds.secretly_either(
      owner: hana,
      outsiders: [dawit, anonymous()],
      () => hana.post_call(going_away(1, 31, "In hospital")),
      () => hana.post_call(going_away(1, 31, "")),
    )
  })
}

const needs_an_account = "/_calls/* except /_calls/account/sign_in /_calls/reset/* /_calls/sign_out"

// This is called for each of two users, on one server.
fn set_up_users(name: Str) -> Customer {
  (user, signed_out, secretary) = (invited(name).0, invited("old-{name}").0, as_secretary())
  expect signed_out.post("/_calls/sign_out", "").status() == 204
  (leaver, leaver_id) = invited("left-{name}", :secretary)
  secretary.send(Server.people.set_disabled(leaver_id, true))
  secretary.send(Server.people.invite("new-{name}", "new-{name}@example.com"))

  // The test copies these requests. The first absence is removed so that its copy won't overlap it.
  user.send(going_away(20, 21))
  user.send(Server.absences.remove(Seen.of(first_absence(user))))
  user.send(going_away(1, 3, "{name}'s dentist"))
  _ = user.send(Server.calendar.month(march(1).year_month()))
  Customer {
    people: [user],
    staff: [copy secretary],
    staff_only: [
      "/_calls/people/*",
      "/_calls/directory/update",
      "/_calls/stand_ins/* except /_calls/stand_ins/list",
      "/_calls/signing_rules/* except /_calls/signing_rules/list",
      "/_calls/departments/* except /_calls/departments/list",
    ],
    refused: [(signed_out, needs_an_account), (leaver, needs_an_account)],
  }
}
