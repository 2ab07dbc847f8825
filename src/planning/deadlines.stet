// Whether each contract can be signed in time.
import time { Date }
import /share/days { Period }
import /share/money { Cents }
import ./company { Appointment, Company }
import ./coverage { is_first_chance }
import ./groups { can_sign }

// A contract's amount, and the days on which it may be signed.
pub data Terms { cents: Cents, period: Period }

// `next_chance` is the first day after its last when it could be signed.
pub type Standing =
  | stranded(has_rule: Bool, next_chance: Date?)
  | overdue
  | can_be_signed(earliest: Date)

pub spec fn is_day_left(terms: Terms, today: Date, day: Date) -> Bool {
  terms.period.has(day) and day >= today
}

pub spec fn can_be_signed(company: Company, terms: Terms, today: Date) -> Bool {
  any day: Date {
    is_day_left(terms, today, day) and can_sign(company, terms.cents, day)
  }
}

pub spec fn is_stranded(company: Company, terms: Terms, today: Date) -> Bool {
  (any day: Date { is_day_left(terms, today, day) }) and not can_be_signed(company, terms, today)
}

// Whether all that `standing` says is true.
pub spec fn is_right(standing: Standing, company: Company, terms: Terms, today: Date) -> Bool {
  match standing {
    :stranded(has_rule, next_chance) => {
      is_stranded(company, terms, today)
        and has_rule == (any rule in company.rules { rule.band.has(terms.cents) })
        and is_first_chance(next_chance, company, terms.cents, terms.period.last)
        and if next_chance is some(day) { day > terms.period.last }
    }
    :overdue => every day: Date { not is_day_left(terms, today, day) }
    :can_be_signed(earliest) => {
      is_day_left(terms, today, earliest)
        and can_sign(company, terms.cents, earliest)
        and every day: Date {
          if is_day_left(terms, today, day) and can_sign(company, terms.cents, day) {
            earliest <= day
          }
        }
    }
  }
}

// Where each of the contracts stands, in the same order.
pub fn standings(company: Company, contracts: [Terms], today: Date) -> List<Standing> {
  claim result.size == contracts.size
  claim every i in 0..contracts.size { is_right(result[i], company, contracts[i], today) }

  questions = contracts.map(terms => (terms.cents, max(terms.period.first, today)))
  chances = coverage.first_chances(company, questions)
  List.filled_by(contracts.size, i => standing_of(company, contracts[i], today, chances[i]))
}

fn standing_of(company: Company, terms: Terms, today: Date, chance: Date?) -> Standing {
  proved require is_first_chance(chance, company, terms.cents, max(terms.period.first, today))
  claim is_right(result, company, terms, today)

  if terms.period.last < today { return :overdue }
  if chance is some(day) and day <= terms.period.last { return :can_be_signed(day) }
  :stranded(company.rules.any(rule => rule.band.has(terms.cents)), chance)
}

pub spec fn needs(company: Company, terms: Terms, appointment: Appointment, today: Date) -> Bool {
  not is_stranded(company, terms, today) and is_stranded(company.without(appointment), terms, today)
}

// The appointments among these that none of the contracts needs. Each is judged with all the others
// in place.
pub fn unneeded(
  company: Company,
  contracts: [Terms],
  appointments: [Appointment],
  today: Date,
) -> List<Appointment> {
  claim every it: Appointment {
    result.has(it)
      == (appointments.has(it)
        and every terms in contracts { not needs(company, terms, it, today) })
  }

  if appointments.is_empty() { return [] }
  found = standings(company, contracts, today)
  appointments.filter(it => not is_needed(company, contracts, found, it, today))
}

fn is_needed(
  company: Company,
  contracts: [Terms],
  found: [Standing],
  appointment: Appointment,
  today: Date,
) -> Bool {
  proved require found.size == contracts.size
  proved require every i in 0..contracts.size { is_right(found[i], company, contracts[i], today) }
  claim result == any terms in contracts { needs(company, terms, appointment, today) }

  without = company.without(appointment)
  for i, terms in contracts {
    // A contract keeps its earliest day unless the appointment is for that day.
    :can_be_signed(earliest) = found[i] else continue

    proof groups.stand_ins_never_hurt(without, company)
    if not appointment.has(earliest) {
      proof groups.no_loss_on_other_days(company, without, appointment, earliest)
      continue
    }

    if not has_chance(without, terms.cents, Period { first: earliest, last: terms.period.last }) {
      return true
    }
  }

  false
}

fn has_chance(company: Company, cents: Cents, period: Period) -> Bool {
  claim result == any day: Date { period.has(day) and can_sign(company, cents, day) }

  period.first.through(period.last).any(day => coverage.is_signable(company, cents, day))
}
