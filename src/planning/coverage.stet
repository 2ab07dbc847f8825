// Which amounts can be signed for, from one day to the next.
import time { Date }
import /share/days { Period }
import /share/money { Band, Cents, covers, max_cents }
import ./company { Absence, Company }
import ./groups { can_sign }
import ./search

// The bands of the rules that the people who are there can meet.
fn signable_on(company: Company, day: Date) -> List<Band> {
  claim every cents: Cents { covers(result, cents) == can_sign(company, cents, day) }

  signers = company.signers_on(day)
  company.rules.filter(rule => search.can_be_met(rule, signers)).map(rule => rule.band)
}

// The amounts that nobody could sign for, lowest first.
pub fn gaps_on(company: Company, day: Date) -> List<Band> {
  claim every cents: Cents { covers(result, cents) != can_sign(company, cents, day) }

  money.uncovered(signable_on(company, day))
}

// The amounts that could be signed for in `usual`, but not in `actual`.
fn lost_on(usual: Company, actual: Company, day: Date) -> List<Band> {
  claim every cents: Cents {
    covers(result, cents) == (can_sign(usual, cents, day) and not can_sign(actual, cents, day))
  }

  money.uncovered(gaps_on(usual, day) + signable_on(actual, day))
}

// A run of days on which nobody could sign for the same amounts.
pub data Shortfall { period: Period, bands: List<Band> }

// The gaps that `absences` would add to those that the company has without them, in date order.
pub fn shortfalls(usual: Company, absences: List<Absence>, period: Period) -> List<Shortfall> {
  actual = Company { ..usual, absences: usual.absences + absences }
  var found = List<Shortfall>()
  for stretch in steady_stretches(actual, period) {
    bands = lost_on(usual, actual, stretch.first)
    if bands.is_empty() { continue }

    if found.last() is some(previous)
        and previous.bands == bands
        and previous.period.last.plus_days(1) == stretch.first {
      found[found.size - 1].period.last = stretch.last
    } else {
      found.push(Shortfall { period: stretch, bands })
    }
  }

  found
}

// For an amount that can't be signed for on `day`, returns the next day when it can.
pub fn next_chance(company: Company, cents: Cents, day: Date) -> Date? {
  claim if result is some(chance) { chance > day and can_sign(company, cents, chance) }

  days_of_change(company)
    .first_where(later => later > day and signable_on(company, later).any(band => band.has(cents)))
}

// Cuts a period wherever the signers may change, so that a long one costs no more than a short one.
fn steady_stretches(company: Company, period: Period) -> List<Period> {
  var stretches = List<Period>(), first = period.first
  for day in days_of_change(company) {
    if not (first < day <= period.last) { continue }
    stretches.push(Period { first, last: Date.from_day_number(day.day_number() - 1) })
    first = day
  }

  stretches + [Period { first, last: period.last }]
}

// The days that may have other signers than the day before, in order.
fn days_of_change(company: Company) -> List<Date> {
  starts = company.absences.map(it => it.period.first) + company.appointments.map(it => it.first)
  ends = company.absences.map(it => it.period.last) + company.appointments.filter_map(it => it.last)
  distinct(starts + ends.filter_map(last => last.plus_days(1)))
}

// Amounts to which the same rules apply. `fewest` is how many people it takes to sign for them, and
// is none if nobody can.
pub data Tier { band: Band, has_rule: Bool, fewest: Int? }

// Every amount is in one of these, and the lowest come first.
pub fn tiers_on(company: Company, day: Date) -> List<Tier> {
  signers = company.signers_on(day)
  usable = company.rules.filter(rule => search.can_be_met(rule, signers))
  edges = distinct(
    company.rules.flat_map(rule => [Int(rule.band.low()), rule.band.high() + 1])
      + [1, max_cents + 1]
  )
  List.filled_by(edges.size - 1, i => Tier {
    band: Band(edges[i], edges[i + 1] - 1),
    has_rule: company.rules.any(rule => rule.band.has(edges[i])),
    fewest: usable.filter(rule => rule.band.has(edges[i])).map(rule => Int(rule.places.size)).min(),
  })
}

fn distinct<T: Ordered + Copy + Owned>(items: [T]) -> List<T> {
  var kept = List<T>()
  for item in items.sorted() {
    if kept.last() != item { kept.push(item) }
  }

  kept
}
