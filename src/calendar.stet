// A month of the amounts that nobody could sign for.
import time { Date, YearMonth }
import server/backend { Now, User }
import /share/days { Period }
import /share/money { Band, Cents, covers }
import ./planning/company { Company }
import ./planning/coverage { Shortfall, are_tidy, is_lost, shows_gap }
import ./planning/groups { can_sign }
import ./state { State }

pub data Day { date: Date, gaps: List<Band>, away: List<Text> }

// `standing_gaps` are there even with everyone in. They're kept apart from each day's own, which
// they would otherwise drown out.
pub data Month {
  month: YearMonth,
  standing_gaps: List<Band>,
  shortfalls: List<Shortfall>,
  days: List<Day>,
}

// If no month is chosen, it gives this one.
export query month(_: User, db: State, now: Now, chosen: YearMonth?) -> Month {
  claim succeeds and (chosen is none or chosen == result.month)
  claim succeeds
    and result.days.map(day => day.date)
      == result.month.first_day().through(result.month.last_day())

  // An amount is shown as a gap, on its day or above the days, just when nobody could sign for it.
  claim succeeds and every day in result.days {
    every cents: Cents {
      (covers(day.gaps, cents) or covers(result.standing_gaps, cents))
        != can_sign(db.company(), cents, day.date)
    }
  }

  // It's never shown in both places, and the list of runs agrees with the days.
  claim succeeds and every day in result.days {
    every cents: Cents {
      not (covers(day.gaps, cents) and covers(result.standing_gaps, cents))
        and covers(day.gaps, cents) == shows_gap(result.shortfalls, cents, day.date)
    }
  }

  shown = chosen else days.today_at(now).year_month()
  period = Period { first: shown.first_day(), last: shown.last_day() }
  company = db.company()
  shortfalls = coverage.shortfalls(company.with_nobody_away(), company, period)
  each_day = period.first.through(period.last).map(date => day_of(db, company, shortfalls, date))
  standing_gaps = coverage.standing_gaps(company, period.first)
  Month { month: shown, standing_gaps, shortfalls, days: each_day }
}

fn day_of(db: State, company: Company, shortfalls: [Shortfall], date: Date) -> Day {
  proved require are_tidy(shortfalls)
  claim result.date == date
  claim every cents: Cents {
    covers(result.gaps, cents) == shows_gap(shortfalls, cents, date)
  }

  Day {
    date,
    gaps: shortfalls.first_where(it => it.period.has(date))?.bands else [],
    away: company.away_on(date).filter(id => db.works_here(id)).map(id => db.name_of(id)).sorted(),
  }
}

// The gaps that absences leave in the next three months.
export query ahead(_: User, db: State, now: Now) -> List<Shortfall> {
  spec first = days.today_at(now)
  claim succeeds and every day: Date {
    every cents: Cents {
      shows_gap(result, cents, day)
        == (first <= day <= (first.plus_months(3) else first)
          and is_lost(db.company().with_nobody_away(), db.company(), cents, day))
    }
  }

  (company, today) = (db.company(), days.today_at(now))
  period = Period { first: today, last: today.plus_months(3) else today }
  coverage.shortfalls(company.with_nobody_away(), company, period)
}
