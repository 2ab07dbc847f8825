// Whether each contract can be signed in time.
import time { Date }
import /share/days { Period }
import /share/money { Cents }
import ./company { Appointment, Company }
import ./coverage { is_first_chance }
import ./groups { can_sign }

// A contract's amount, and the days on which it may be signed.
pub data Terms { cents: Cents, period: Period }

// `next_chance` is the first day after its last when it could be signed.
pub type Standing =
  | stranded(has_rule: Bool, next_chance: Date?)
  | overdue
  | can_be_signed(earliest: Date)

pub spec fn is_day_left(terms: Terms, today: Date, day: Date) -> Bool {
  terms.period.has(day) and day >= today
}

pub spec fn can_be_signed(company: Company, terms: Terms, today: Date) -> Bool {
  any day: Date {
    is_day_left(terms, today, day) and can_sign(company, terms.cents, day)
  }
}

pub spec fn is_stranded(company: Company, terms: Terms, today: Date) -> Bool {
  (any day: Date { is_day_left(terms, today, day) }) and not can_be_signed(company, terms, today)
}

// Whether all that `standing` says is true.
pub spec fn is_right(standing: Standing, company: Company, terms: Terms, today: Date) -> Bool {
  match standing {
    :stranded(has_rule, next_chance) => {
      is_stranded(company, terms, today)
        and has_rule == (any rule in company.rules { rule.band.has(terms.cents) })
        and is_first_chance(next_chance, company, terms.cents, terms.period.last, none)
        and if next_chance is some(day) { day > terms.period.last }
    }
    :overdue => every day: Date { not is_day_left(terms, today, day) }
    :can_be_signed(earliest) => {
      is_day_left(terms, today, earliest)
        and can_sign(company, terms.cents, earliest)
        and every day: Date {
          if is_day_left(terms, today, day) and can_sign(company, terms.cents, day) {
            earliest <= day
          }
        }
    }
  }
}

// Where each of the contracts stands, in the same order.
pub fn standings(company: Company, contracts: [Terms], today: Date) -> List<Standing> {
  claim result.size == contracts.size
  claim every i in 0..contracts.size { is_right(result[i], company, contracts[i], today) }

  chances = coverage.first_chances(company, questions_for(contracts, today))
  List.filled_by(contracts.size, i => standing_of(company, contracts[i], today, chances[i]))
}

// Each contract's amount, and the first of its days left.
fn questions_for(contracts: [Terms], today: Date) -> List<(Cents, Date)> {
  contracts.map(terms => (terms.cents, max(terms.period.first, today)))
}

fn standing_of(company: Company, terms: Terms, today: Date, chance: Date?) -> Standing {
  proved require is_first_chance(chance, company, terms.cents, max(terms.period.first, today), none)
  claim is_right(result, company, terms, today)

  if terms.period.last < today { return :overdue }
  if chance is some(day) and day <= terms.period.last { return :can_be_signed(day) }
  :stranded(company.rules.any(rule => rule.band.has(terms.cents)), chance)
}

// ## What a change would strand

// Whether going from the `usual` company to the `actual` one strands the contract.
pub spec fn strands(usual: Company, actual: Company, terms: Terms, today: Date) -> Bool {
  can_be_signed(usual, terms, today) and not can_be_signed(actual, terms, today)
}

// The contracts among these that the change strands.
pub fn stranded_by(
  usual: Company,
  actual: Company,
  contracts: [Terms],
  today: Date,
) -> List<Terms> {
  claim every terms: Terms {
    result.has(terms) == (contracts.has(terms) and strands(usual, actual, terms, today))
  }

  at_risk = signable(usual, contracts, today).map(it => it.terms)
  unsignable(actual, at_risk, today)
}

// The contracts among these that can't be signed.
fn unsignable(company: Company, contracts: [Terms], today: Date) -> List<Terms> {
  claim every terms: Terms {
    result.has(terms) == (contracts.has(terms) and not can_be_signed(company, terms, today))
  }

  others = signable(company, contracts, today).map(it => it.terms)
  contracts.filter(terms => not others.has(terms))
}

data Signable { terms: Terms, earliest: Date }

// Whether it has just the contracts that can be signed, each with its earliest day.
spec fn are_signable(found: [Signable], company: Company, contracts: [Terms], today: Date) -> Bool {
  every it in found {
    contracts.has(it.terms) and is_right(:can_be_signed(it.earliest), company, it.terms, today)
  }
    and every terms in contracts {
      if can_be_signed(company, terms, today) {
        any it in found { it.terms == terms }
      }
    }
}

// The contracts among these that can be signed. Unlike `standings`, it needn't look past their last
// days, which may be followed by years of absences.
fn signable(company: Company, contracts: [Terms], today: Date) -> List<Signable> {
  claim are_signable(result, company, contracts, today)

  last = contracts.map(terms => terms.period.last).max() else return []
  chances = coverage.first_chances(company, questions_for(contracts, today), until: last)
  var found = List<Signable>()
  for i, terms in contracts {
    if chances[i] is some(earliest) and earliest <= terms.period.last {
      found.push(Signable { terms, earliest })
    }
  }

  found
}

pub spec fn needs(company: Company, terms: Terms, appointment: Appointment, today: Date) -> Bool {
  strands(company, company.without(appointment), terms, today)
}

// The appointments among these that none of the contracts needs. Each is judged with all the others
// in place.
pub fn unneeded(
  company: Company,
  contracts: [Terms],
  appointments: [Appointment],
  today: Date,
) -> List<Appointment> {
  claim every it: Appointment {
    result.has(it)
      == (appointments.has(it)
        and every terms in contracts { not needs(company, terms, it, today) })
  }

  if appointments.is_empty() { return [] }
  now = signable(company, contracts, today)
  appointments.filter(it => not is_needed(company, contracts, now, it, today))
}

// This is `stranded_by` for the loss of one appointment. There may be dozens to judge, so it's
// given what can be signed now, and only tries the contracts whose earliest day the appointment
// has.
fn is_needed(
  company: Company,
  contracts: [Terms],
  now: [Signable],
  appointment: Appointment,
  today: Date,
) -> Bool {
  proved require are_signable(now, company, contracts, today)
  claim result == any terms in contracts { needs(company, terms, appointment, today) }

  (without, from) = (company.without(appointment), max(today, appointment.first))
  at_risk = now.filter(it => appointment.has(it.earliest)).map(it => it.terms)
  prove every it in now {
    can_be_signed(without, it.terms, today)
      == (not appointment.has(it.earliest) or can_be_signed(without, it.terms, from))
  } by {
    groups.stand_ins_never_hurt(without, company)
    if not appointment.has(it.earliest) {
      groups.no_loss_on_other_days(company, without, appointment, it.earliest)
    }
  }

  stranded = unsignable(without, at_risk, from)
  prove if stranded.first() is some(terms) {
    contracts.has(terms) and needs(company, terms, appointment, today)
  }

  not stranded.is_empty()
}
