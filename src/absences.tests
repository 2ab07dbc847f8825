import test_tabs { css }
import server/scenarios { wait }
import /share/days { in_march }
import ./helpers/requests { first_absence, going_away }
import ./helpers/screens { type_days }
import ./helpers/staff { as_secretary, invited, signed_in }
import ./helpers/teams { set_up_team_with_yonas }
import ./main { play }

with scenarios

test "a manager adds an absence, extends it and removes it" with test_tabs {
  play(() => {
    tab = invited("Hana").0.open_tab("/absences")
    tab.click("Add an absence")
    type_days(tab, "2027-03-10", "2027-03-10")
    tab.type("Note (optional)", "Sidama")
    tab.click("Save")
    expect tab.is_visible("1 day · Sidama")

    tab.click("Edit 10 Mar 2027")
    tab.type("Last day away", "2027-04-02")
    tab.click("Save")
    expect tab.is_visible("24 days · Sidama")

    for step in ["Remove 10 Mar – 2 Apr 2027", "Remove"] { tab.click(step) }
    expect tab.is_visible("You have no absences coming up.")
  })
}

test "days that are backward, past or already entered are explained" with test_tabs {
  play(() => {
    (hana, _) = invited("Hana")
    hana.send(going_away(10, 12))
    tab = hana.open_tab("/absences")
    tab.click("Add an absence")
    for (first, last, message) in [
      ("2027-03-20", "2027-03-19", "The last day can't be before the first."),
      ("2027-02-20", "2027-02-28", "Those days have already passed."),
      ("2027-03-12", "2027-03-14", "You're already away 10–12 Mar 2027."),
    ] {
      type_days(tab, first, last)
      tab.click("Save")
      expect tab.has_text(css("dialog"), message)
    }

    expect hana.send(Server.absences.mine()).size == 1
  })
}

test "a slip in the month doesn't move a coming absence into the past" with test_tabs {
  play(() => {
    (hana, _) = invited("Hana")
    hana.send(going_away(10, 12))
    tab = hana.open_tab("/absences")
    tab.click("Edit 10–12 Mar 2027")
    type_days(tab, "2027-02-11", "2027-02-13")
    tab.click("Save")
    expect first_absence(hana).details.period == in_march(10, 12)
    expect tab.has_text(css("dialog"), "Those days have already passed.")
  })
}

test "an absence can be cut short to end yesterday, and corrected once it's over" {
  play(() => {
    invited("Hana").0.send(going_away(4, 20))
    wait(9 * 24h)
    hana = signed_in("Hana")
    for period in [in_march(4, 9), in_march(1, 2)] {
      OwnAbsence { id, details } = first_absence(hana)
      _ = hana.send(Server.absences.update(id, Edit.of(details, Details { period, note: "" })))
      expect first_absence(hana).details.period == period
    }
  })
}

test "an absence can't be stretched over another, but can be up to it" {
  play(() => {
    (hana, _) = invited("Hana")
    for day in [10, 14] { hana.send(going_away(day, day + 1)) }
    hers = first_absence(hana)
    (over, up_to) = (
      Details { period: in_march(10, 14), note: "" },
      Details { period: in_march(10, 13), note: "" },
    )
    expect hana.send(Server.absences.update(hers.id, Edit.of(hers.details, over))) fails e
      and e.message == "You're already away 14–15 Mar 2027. Change that absence instead."
    expect hana.send(Server.absences.update(hers.id, Edit.of(hers.details, up_to))) == up_to
  })
}

test "an absence is past once its last day is over" with test_tabs {
  play(() => {
    (hana, _) = invited("Hana")
    for day in [3, 1, 2] { hana.send(going_away(day, day)) }
    wait(24h)
    tab = signed_in("Hana").open_tab("/absences")
    expect tab.texts(css(".ahead .period")) == ["2 Mar 2027", "3 Mar 2027"]
    expect tab.texts(css(".past .period")) == ["1 Mar 2027"]
    expect tab.texts(css(".ahead li:first-child .badge")) == ["Away now"]
      and tab.count(css(".badge")) == 1
  })
}

test "neither a colleague nor the secretary can change someone's absence" {
  play(() => {
    (hana, _) = invited("Hana")
    hana.send(going_away(10, 12))
    hers = first_absence(hana)
    shorter = Edit.of(hers.details, Details { period: in_march(10, 10), note: "" })
    for other in [invited("Dawit").0, as_secretary()] {
      expect other.send(Server.absences.mine()).is_empty()
      expect other.send(Server.absences.update(hers.id, shorter)) fails e and e.kind is :forbidden
      expect other.send(Server.absences.remove(Seen.of(hers))) fails e
        and e.message == "You can only change your own absences."
    }

    expect first_absence(hana) == hers
  })
}

test "before an absence is saved, it shows the gaps that it alone would leave" with test_tabs {
  play(() => {
    team = set_up_team_with_yonas()
    team.almaz.client.send(going_away(10, 12))
    tab = team.dawit.client.open_tab("/absences")
    tab.click("Add an absence")
    type_days(tab, "2027-03-11", "2027-03-15")

    // The larger amounts were lost already, with Almaz.
    lost: List<Text> = ["11–12 Mar 2027", "Up to $50,000.00"]
    expect tab.texts(css("dialog .shortfalls li > *")) == lost
    tab.click("Save")
    expect tab.texts(css(".ahead .shortfalls li > *")) == lost

    tab.click("Edit 11–15 Mar 2027")
    tab.type("First day away", "2027-03-12")
    expect tab.texts(css("dialog .shortfalls a")) == ["12 Mar 2027"]
    tab.type("First day away", "2027-03-13")
    expect tab.has_text(css("dialog"), "This leaves no new gaps.")
  })
}
