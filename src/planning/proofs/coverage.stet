// Why one day can answer for a whole stretch of days.
part of coverage

spec fn is_day_before(day: Date, next: Date) -> Bool {
  time.epoch_day(day) + 1 == time.epoch_day(next)
}

proof fn no_day_between(last: Date, next: Date) {
  require is_day_before(last, next)
  claim every day: Date { (day <= last) == (day < next) }
}

spec fn has_day_after(days: [Date], last: Date) -> Bool {
  if last.plus_days(1) is some(next) { days.has(next) }
}

spec fn has_every_change(changes: [Date], company: Company) -> Bool {
  every absence in company.absences {
    changes.has(absence.period.first) and has_day_after(changes, absence.period.last)
  }
    and every appointment in company.appointments {
      changes.has(appointment.first)
        and if appointment.last is some(last) { has_day_after(changes, last) }
    }
}

spec fn is_uncut(period: Period, changes: [Date]) -> Bool {
  every day in changes { not (period.first < day <= period.last) }
}

// Whether each absence and appointment has all of the period's days, or none of them.
spec fn is_steady(company: Company, period: Period) -> Bool {
  every day: Date {
    if period.has(day) { are_alike(company, period.first, day) }
  }
}

spec fn are_alike(company: Company, a: Date, b: Date) -> Bool {
  every absence in company.absences { absence.period.has(a) == absence.period.has(b) }
    and every appointment in company.appointments { appointment.has(a) == appointment.has(b) }
}

proof fn uncut_is_steady(company: Company, changes: [Date], period: Period) {
  require has_every_change(changes, company) and is_uncut(period, changes)

  claim is_steady(company, period)
}

proof fn alike_days_agree(company: Company, a: Date, b: Date) {
  require are_alike(company, a, b)
  claim every cents: Cents { can_sign(company, cents, a) == can_sign(company, cents, b) }

  prove every id: Text { is_away(company, id, a) == is_away(company, id, b) }
  prove every signer: Signer {
    is_available(company, signer, a) == is_available(company, signer, b)
  }

  prove every rule in company.rules { can_meet(company, rule, a) == can_meet(company, rule, b) }
}

proof fn steady_losses(usual: Company, actual: Company, stretch: Period) {
  require has_same_authority(usual, actual) and is_steady(actual, stretch)
  require every absence in usual.absences { actual.absences.has(absence) }
  claim every day: Date {
    if stretch.has(day) {
      every cents: Cents {
        is_lost(usual, actual, cents, day) == is_lost(usual, actual, cents, stretch.first)
      }
    }
  } by {
    alike_days_agree(actual, stretch.first, day)
    alike_days_agree(usual, stretch.first, day)
  }
}

proof fn chances_begin_at_changes(company: Company, changes: [Date], cents: Cents, day: Date) {
  require is_ascending(changes) and has_every_change(changes, company)
  claim every later: Date {
    if later > day and can_sign(company, cents, later) and not can_sign(company, cents, day) {
      any change in changes { day < change <= later and can_sign(company, cents, change) }
    }
  } by {
    first = changes.last_where(change => day < change <= later) else day
    uncut_is_steady(company, changes, Period { first, last: later })
    alike_days_agree(company, first, later)
  }
}

// Whether it has the amounts that can be signed for on each of its days, which are in order.
spec fn is_true_to(outlook: [(Date, List<Band>)], company: Company) -> Bool {
  every i in 0..outlook.size {
    every j in 0..i { outlook[j].0 < outlook[i].0 }
  }
    and every entry in outlook {
      every cents: Cents { covers(entry.1, cents) == can_sign(company, cents, entry.0) }
    }
}

// Whether it also has the first day, from `start` on, when each amount can be signed for.
spec fn is_outlook(outlook: [(Date, List<Band>)], company: Company, start: Date) -> Bool {
  is_true_to(outlook, company) and every cents: Cents {
    every day: Date {
      if day >= start and can_sign(company, cents, day) {
        any entry in outlook { start <= entry.0 <= day and covers(entry.1, cents) }
      }
    }
  }
}

proof fn outlook_of_changes(
  outlook: [(Date, List<Band>)],
  company: Company,
  changes: [Date],
  start: Date,
) {
  require is_true_to(outlook, company)
  require is_ascending(changes) and has_every_change(changes, company) and changes.has(start)
  require every day in changes {
    day < start or any entry in outlook { entry.0 == day }
  }

  claim is_outlook(outlook, company, start)

  prove every cents: Cents {
    every day: Date {
      if day >= start and can_sign(company, cents, day) {
        any change in changes { start <= change <= day and can_sign(company, cents, change) }
      }
    }
  } by {
    chances_begin_at_changes(company, changes, cents, start)
  }
}
