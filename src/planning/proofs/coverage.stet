// Why one day can answer for a whole stretch of days.
part of coverage

spec fn is_day_before(day: Date, next: Date) -> Bool {
  time.epoch_day(day) + 1 == time.epoch_day(next)
}

proof fn no_day_between(last: Date, next: Date) {
  require is_day_before(last, next)
  claim every day: Date { (day <= last) == (day < next) }
}

// Whether it has each day, after `start` and up to `until`, that begins an absence or an
// appointment, or follows one.
spec fn has_every_change(changes: [Date], company: Company, start: Date, until: Date?) -> Bool {
  every it in company.absences {
    has_ends(changes, it.period.first, it.period.last, start, until)
  } and every it in company.appointments { has_ends(changes, it.first, it.last, start, until) }
}

spec fn has_ends(changes: [Date], first: Date, last: Date?, start: Date, until: Date?) -> Bool {
  (if start < first and is_within(first, start, until) { changes.has(first) })
    and if last is some(day) and start <= day and day.plus_days(1) is some(next) {
      changes.has(next) or not is_within(next, start, until)
    }
}

spec fn is_uncut(period: Period, changes: [Date]) -> Bool {
  every day in changes { not (period.first < day <= period.last) }
}

// Whether each absence and appointment has all of the period's days, or none of them.
spec fn is_steady(company: Company, period: Period) -> Bool {
  every day: Date {
    if period.has(day) { are_alike(company, period.first, day) }
  }
}

spec fn are_alike(company: Company, a: Date, b: Date) -> Bool {
  every absence in company.absences { absence.period.has(a) == absence.period.has(b) }
    and every appointment in company.appointments { appointment.has(a) == appointment.has(b) }
}

proof fn uncut_is_steady(company: Company, changes: [Date], period: Period) {
  require has_every_change(changes, company, period.first, period.last)
    and is_uncut(period, changes)

  claim is_steady(company, period)
}

proof fn alike_days_agree(company: Company, a: Date, b: Date) {
  require are_alike(company, a, b)
  claim every cents: Cents { can_sign(company, cents, a) == can_sign(company, cents, b) }

  prove every id: Text { is_away(company, id, a) == is_away(company, id, b) }
  prove every signer: Signer {
    is_available(company, signer, a) == is_available(company, signer, b)
  }

  prove every rule in company.rules { can_meet(company, rule, a) == can_meet(company, rule, b) }
}

proof fn steady_losses(usual: Company, actual: Company, stretch: Period) {
  require has_same_authority(usual, actual) and is_steady(actual, stretch)
  require every absence in usual.absences { actual.absences.has(absence) }
  claim every day: Date {
    if stretch.has(day) {
      every cents: Cents {
        is_lost(usual, actual, cents, day) == is_lost(usual, actual, cents, stretch.first)
      }
    }
  } by {
    alike_days_agree(actual, stretch.first, day)
    alike_days_agree(usual, stretch.first, day)
  }
}

// Whether `chance` is the first of these days, from `start` on, when the amount could be signed
// for.
spec fn is_first_of(
  chance: Date?,
  days: [Date],
  company: Company,
  cents: Cents,
  start: Date,
) -> Bool {
  (if chance is some(day) {
    days.has(day) and day >= start and can_sign(company, cents, day)
  })
    and every day in days {
      if day >= start and can_sign(company, cents, day) { chance is some(first) and first <= day }
    }
}

// Whether the first chance, if there is one, is among these days.
spec fn are_enough(
  days: [Date],
  company: Company,
  cents: Cents,
  start: Date,
  until: Date?,
) -> Bool {
  every day: Date {
    if is_within(day, start, until) and can_sign(company, cents, day) {
      any tried in days { start <= tried <= day and can_sign(company, cents, tried) }
    }
  }
}

proof fn changes_are_enough(
  days: [Date],
  company: Company,
  cents: Cents,
  start: Date,
  until: Date?,
) {
  require has_every_change(days, company, start, until)
  require if is_within(start, start, until) and can_sign(company, cents, start) { days.has(start) }
  claim are_enough(days, company, cents, start, until)

  prove every day: Date {
    if is_within(day, start, until) and can_sign(company, cents, day) {
      any tried in days { start <= tried <= day and can_sign(company, cents, tried) }
    }
  } by {
    if is_within(day, start, until) {
      first = days.filter(tried => start < tried <= day).max() else start
      uncut_is_steady(company, days, Period { first, last: day })
      alike_days_agree(company, first, day)
    }
  }
}
