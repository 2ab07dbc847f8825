// A month of the amounts that nobody could sign for.
import time { Date, YearMonth }
import server/backend { Now, User }
import /share/days { Period }
import /share/money { Band }
import ./planning/coverage { Shortfall }
import ./state { State }

pub data Day { date: Date, gaps: List<Band>, away: List<Text> }

// `standing_gaps` are there even with everyone in. They're kept apart from each day's own, which
// they would otherwise drown out.
pub data Month {
  month: YearMonth,
  standing_gaps: List<Band>,
  shortfalls: List<Shortfall>,
  days: List<Day>,
}

// If no month is chosen, it gives this one.
export query month(_: User, db: State, now: Now, chosen: YearMonth?) -> Month {
  shown = chosen else days.today_at(now).year_month()
  period = Period { first: shown.first_day(), last: shown.last_day() }
  company = db.company()
  shortfalls = coverage.shortfalls(company.with_nobody_away(), company.absences, period)
  each_day = period.first.through(period.last).map(date => Day {
    date,
    gaps: shortfalls.first_where(it => it.period.has(date))?.bands else [],
    away: company.away_on(date).filter(id => db.works_here(id)).map(id => db.name_of(id)).sorted(),
  })

  standing_gaps = coverage.gaps_on(company.with_nobody_away(), period.first)
  Month { month: shown, standing_gaps, shortfalls, days: each_day }
}

// The gaps that absences leave in the next three months.
export query ahead(_: User, db: State, now: Now) -> List<Shortfall> {
  (company, today) = (db.company(), days.today_at(now))
  period = Period { first: today, last: today.plus_months(3) else today }
  coverage.shortfalls(company.with_nobody_away(), company.absences, period)
}
