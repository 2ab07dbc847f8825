import test_tabs { css }
import server/scenarios { becomes_true }
import /share/days { date }
import ./absences { Details }
import ./helpers/requests { appointing, going_away }
import ./helpers/staff { as_secretary, set_authority, signed_in }
import ./helpers/teams { set_up_team_with_yonas }
import ./main { play }
import ./people

with scenarios

test "the calendar shows each day's gaps, and who is away" with test_tabs {
  play(() => {
    team = set_up_team_with_yonas()
    team.almaz.client.send(going_away(10, 12))
    team.dawit.client.send(going_away(12, 13))
    tab = team.hana.client.open_tab("/calendar")
    expect tab.texts(css(".has-gap b")) == ["10", "11", "12"]
    expect tab.texts(css(".day .gap"))
      == ["$50,000.01 and above", "$50,000.01 and above", "Any amount"]
    expect tab.texts(css(".shortfalls a")) == ["10–11 Mar 2027", "12 Mar 2027"]
    expect tab.texts(css(".shortfalls strong")) == ["$50,000.01 and above", "Any amount"]

    twelfth = css(".day:nth-of-type(12)")
    expect tab.attribute(twelfth, "aria-label")
      == "12 Mar 2027. Nobody can sign: Any amount. Almaz is away. Dawit is away"
    tab.click(twelfth)
    expect tab.value("Signing date") == "2027-03-12"
  })
}

test "an open calendar follows an absence, and then the stand-in who covers it" with test_tabs {
  play(() => {
    team = set_up_team_with_yonas()
    tab = signed_in("Yonas").open_tab("/calendar")
    team.almaz.client.send(going_away(1, 3))
    expect becomes_true(15s, () => tab.texts(css(".has-gap b")) == ["1", "2", "3"])
    expect tab.count(css(".standing-gaps")) == 0
    as_secretary().send(appointing(team.hana, team.almaz, 2, 2))
    expect becomes_true(15s, () => tab.texts(css(".has-gap b")) == ["1", "3"])
  })
}

test "a gap that's there on every day is shown once, above the days" with test_tabs {
  play(() => {
    set_authority(as_secretary(), set_up_team_with_yonas().almaz.id, none)
    tab = as_secretary().open_tab("/calendar")
    expect tab.texts(css(".standing-gaps strong")) == ["$50,000.01 and above"]
    expect tab.count(css(".has-gap")) == 0
  })
}

test "each month has its own days, under their weekdays" with test_tabs {
  play(() => {
    tab = as_secretary().open_tab("/calendar")
    expect tab.count(css(".day")) == 31 and tab.texts(css("[aria-current=date] b")) == ["1"]
    expect tab.texts(css("[aria-current=date] small")) == ["22 Yek"]
    tab.click("Next month")
    expect tab.is_visible("April 2027") and tab.count(css(".day")) == 30
    expect tab.count(css(".month .blank")) == 3  // It begins on a Thursday.
    for step in ["This month", "Previous month"] { tab.click(step) }
    expect tab.is_visible("February 2027") and tab.count(css(".day")) == 28
    tab.visit("/calendar?month=9999-12")
    expect tab.count(css(".day")) == 31 and not tab.is_visible("Next month")
  })
}

test "the first screen says how to begin, and later warns of the gaps ahead" with test_tabs {
  play(() => {
    tab = as_secretary().open_tab("/")
    expect tab.is_visible("There are no signing rules yet")
    period = Period { first: date("2027-02-20"), last: date("2027-07-01") }
    set_up_team_with_yonas().almaz.client.send(Server.absences.add(Details { period, note: "" }))
    tab.reload()
    expect not tab.is_visible("There are no signing rules yet")
    expect tab.texts(css(".shortfalls li > *")) == ["1 Mar – 1 Jun 2027", "$50,000.01 and above"]
  })
}

test "someone who has left isn't shown as away, and someone with no authority needs no stand-in"
    with test_tabs {
  play(() => {
    (hana, secretary) = (set_up_team_with_yonas().hana, as_secretary())
    for client in [copy hana.client, copy secretary] { client.send(going_away(1, 1)) }
    secretary.send(Server.people.set_disabled(hana.id, true))
    tab = secretary.open_tab("/calendar")
    expect tab.texts(css(".absentee")).size == 1
    tab.click("1 Mar 2027. Selam is away")
    expect tab.texts(css(".away .name")) == ["Selam"] and tab.count(css(".away .badge")) == 0
  })
}
