// Which amounts can be signed for, from one day to the next.
part proofs/coverage

import time { Date }
import /share/days { Period }
import /share/money { Band, Cents, covers, max_cents }
import /share/policy { Rule }
import ./company { Company, Signer, has_same_authority, is_available, is_away }
import ./groups { can_meet, can_meet_with, can_sign }
import ./proofs/order { is_ascending }
import ./search

// The rules that the people who are there can meet.
fn usable_on(company: Company, day: Date) -> List<Rule> {
  claim every rule: Rule {
    result.has(rule) == (company.rules.has(rule) and can_meet(company, rule, day))
  }

  signers = company.signers_on(day)
  company.rules.filter(rule => search.can_be_met(rule, signers))
}

fn signable_on(company: Company, day: Date) -> List<Band> {
  claim every cents: Cents { covers(result, cents) == can_sign(company, cents, day) }

  usable_on(company, day).map(rule => rule.band)
}

// The amounts that nobody could sign for, lowest first.
pub fn gaps_on(company: Company, day: Date) -> List<Band> {
  claim every cents: Cents { covers(result, cents) != can_sign(company, cents, day) }

  money.uncovered(signable_on(company, day))
}

// The amounts that nobody could sign for even with everyone in. Any day gives the same answer.
pub fn standing_gaps(company: Company, day: Date) -> List<Band> {
  spec all_in = company.with_nobody_away()
  claim every other_day: Date {
    every cents: Cents {
      covers(result, cents) != can_sign(all_in, cents, other_day)
        and not (covers(result, cents) and can_sign(company, cents, other_day))
    }
  } by {
    groups.absences_never_help(company, all_in, other_day, day)
    groups.absences_never_help(all_in, all_in, other_day, day)
    groups.absences_never_help(all_in, all_in, day, other_day)
  }

  gaps_on(company.with_nobody_away(), day)
}

pub spec fn is_lost(usual: Company, actual: Company, cents: Cents, day: Date) -> Bool {
  can_sign(usual, cents, day) and not can_sign(actual, cents, day)
}

// The amounts that could be signed for in `usual`, but not in `actual`.
fn lost_on(usual: Company, actual: Company, day: Date) -> List<Band> {
  claim every cents: Cents { covers(result, cents) == is_lost(usual, actual, cents, day) }

  money.uncovered(gaps_on(usual, day) + signable_on(actual, day))
}

// A run of days on which nobody could sign for the same amounts.
pub data Shortfall { period: Period, bands: List<Band> }

pub spec fn shows_gap(runs: [Shortfall], cents: Cents, day: Date) -> Bool {
  any run in runs { run.period.has(day) and covers(run.bands, cents) }
}

// Whether each run has some amounts, and ends before the next begins.
pub spec fn are_tidy(runs: [Shortfall]) -> Bool {
  every run in runs { not run.bands.is_empty() } and every i in 0..runs.size {
    every j in 0..i { runs[j].period.last < runs[i].period.first }
  }
}

// `actual` is the `usual` company with more absences. Returns the gaps that those add, in date
// order.
pub fn shortfalls(usual: Company, actual: Company, period: Period) -> List<Shortfall> {
  proved require has_same_authority(usual, actual)
  proved require every absence in usual.absences { actual.absences.has(absence) }
  claim every day: Date {
    every cents: Cents {
      shows_gap(result, cents, day) == (period.has(day) and is_lost(usual, actual, cents, day))
    }
  }

  claim are_tidy(result)

  stretches = steady_stretches(actual, period)
  var found = List<Shortfall>()
  for i, stretch in stretches {
    invariant are_tidy(found)
    invariant every run in found { i > 0 and run.period.last <= stretches[i - 1].last }
    invariant every day: Date {
      every cents: Cents {
        shows_gap(found, cents, day)
          == (i > 0
            and period.first <= day <= stretches[i - 1].last
            and is_lost(usual, actual, cents, day))
      }
    }

    proof steady_losses(usual, actual, stretch)
    if i > 0 {
      proof no_day_between(stretches[i - 1].last, stretch.first)
    }

    prove period.first <= stretch.first
    add_run(edit found, Shortfall { period: stretch, bands: lost_on(usual, actual, stretch.first) })
  }

  found
}

// If `next` carries on from the last run, with the same amounts, the two are joined.
fn add_run(edit runs: List<Shortfall>, next: Shortfall) {
  proved require are_tidy(runs) and every run in runs { run.period.last < next.period.first }
  claim are_tidy(runs) and every run in runs { run.period.last <= next.period.last }
  claim every day: Date {
    every cents: Cents {
      shows_gap(runs, cents, day)
        == (shows_gap(old runs, cents, day) or (next.period.has(day) and covers(next.bands, cents)))
    }
  }

  if next.bands.is_empty() { return }

  if runs.last() is some(previous)
      and previous.bands == next.bands
      and previous.period.last.plus_days(1) == next.period.first {
    runs[runs.size - 1].period.last = next.period.last
  } else {
    runs.push(next)
  }
}

// Whether `chance` is the first day, from `start` to `until`, when the amount could be signed for.
// With no `until`, the days go on for ever.
pub spec fn is_first_chance(
  chance: Date?,
  company: Company,
  cents: Cents,
  start: Date,
  until: Date?,
) -> Bool {
  (if chance is some(day) {
    start <= day <= (until else day) and can_sign(company, cents, day)
  })
    and every day: Date {
      if start <= day <= (until else day) and can_sign(company, cents, day) {
        chance is some(first) and first <= day
      }
    }
}

// The first chance for each amount, from the day that's beside it.
pub fn first_chances(
  company: Company,
  questions: [(Cents, Date)],
  until: Date? = none,
) -> List<Date?> {
  claim result.size == questions.size
  claim every i in 0..questions.size {
    is_first_chance(result[i], company, questions[i].0, questions[i].1, until)
  }

  starts = questions.map(((_, start)) => start)
  earliest = starts.min() else return []
  to_try = distinct(
    starts.filter(day => is_within(day, earliest, until)) + days_of_change(company, earliest, until)
  )
  prove every question in questions {
    are_enough(to_try, company, question.0, question.1, until)
  } by {
    changes_are_enough(to_try, company, question.0, question.1, until)
  }

  first_among(company, to_try, questions)
}

// The first chance for an amount that can't be signed for on `day`, which needn't be tried again.
pub fn next_chance(company: Company, cents: Cents, day: Date) -> Date? {
  proved require not can_sign(company, cents, day)
  claim is_first_chance(result, company, cents, day, none)

  to_try = days_of_change(company, day, none)
  proof changes_are_enough(to_try, company, cents, day, none)
  first_among(company, to_try, [(cents, day)])[0]
}

// Answers all of the questions in one pass, since hundreds may have to wait through the same
// absences.
fn first_among(company: Company, to_try: [Date], questions: [(Cents, Date)]) -> List<Date?> {
  proved require is_ascending(to_try)
  claim result.size == questions.size
  claim every i in 0..questions.size {
    is_first_of(result[i], to_try, company, questions[i].0, questions[i].1)
  }

  positions = List.filled_by(questions.size, i => i)
  var chances = List<Date?>.filled(questions.size, none)
  for done, day in to_try {
    invariant chances.size == questions.size
    invariant every i in 0..questions.size {
      is_first_of(chances[i], to_try[..done], company, questions[i].0, questions[i].1)
    }

    waiting = positions.filter_map(i => {
      (cents, start) = questions[i]
      if chances[i] is none and start <= day { cents } else { none }
    })

    if waiting.is_empty() { continue }
    bands = signable_among(company, waiting, day)
    if bands.is_empty() { continue }

    chances = positions.map(i => {
      (cents, start) = questions[i]
      is_answered = chances[i] is none and start <= day and bands.any(band => band.has(cents))
      if is_answered { some(day) } else { chances[i] }
    })
  }

  chances
}

// This is `signable_on` for just these amounts. A rule can be slow to try, so it skips any that
// wouldn't add one of them.
fn signable_among(company: Company, amounts: [Cents], day: Date) -> List<Band> {
  claim every cents in amounts { covers(result, cents) == can_sign(company, cents, day) }

  signers = company.signers_on(day)
  var bands = List<Band>()
  for done, rule in company.rules {
    invariant every cents in amounts {
      covers(bands, cents)
        == any it in company.rules[..done] { it.band.has(cents) and can_meet(company, it, day) }
    }

    would_add = amounts.any(cents => rule.band.has(cents) and not bands.any(it => it.has(cents)))
    if would_add and search.can_be_met(rule, signers) { bands.push(rule.band) }
  }

  bands
}

// Cuts a period wherever the signers may change, so that a long one costs no more than a short one.
fn steady_stretches(company: Company, period: Period) -> List<Period> {
  claim result.first()?.first == period.first and result.last()?.last == period.last
  claim every i in 1..result.size { is_day_before(result[i - 1].last, result[i].first) }
  claim every stretch in result {
    period.first <= stretch.first and is_steady(company, stretch)
  }

  changes = days_of_change(company, period.first, period.last)
  var stretches = List<Period>(), first = period.first
  for i, day in changes {
    invariant period.has(first) and every done in changes[..i] { not (first < done <= period.last) }
    invariant if stretches.last() is some(previous) {
      stretches[0].first == period.first and is_day_before(previous.last, first)
    } else {
      first == period.first
    }

    invariant every k in 1..stretches.size {
      is_day_before(stretches[k - 1].last, stretches[k].first)
    }

    invariant every stretch in stretches {
      period.first <= stretch.first and stretch.last <= period.last and is_uncut(stretch, changes)
    }

    if not (first < day <= period.last) { continue }
    stretches.push(Period { first, last: Date.from_day_number(day.day_number() - 1) })
    first = day
  }

  stretches.push(Period { first, last: period.last })
  prove every stretch in stretches { is_steady(company, stretch) } by {
    uncut_is_steady(company, changes, stretch)
  }

  stretches
}

// The days after `start`, up to `until`, that may have other signers than the day before, in order.
fn days_of_change(company: Company, start: Date, until: Date?) -> List<Date> {
  claim is_ascending(result) and every day in result { is_within(day, start, until) }
  claim has_every_change(result, company, start, until)

  firsts = company.absences.map(it => it.period.first) + company.appointments.map(it => it.first)
  lasts =
    company.absences.map(it => it.period.last) + company.appointments.filter_map(it => it.last)
  ending = lasts.filter(last => is_within(last, start, until))
  changes = firsts + ending.filter_map(last => last.plus_days(1))
  distinct(changes.filter(day => day != start and is_within(day, start, until)))
}

fn is_within(day: Date, start: Date, until: Date?) -> Bool {
  claim result == not (day < start or (until is some(last) and day > last))

  start <= day <= (until else day)
}

// Amounts to which the same rules apply. `fewest` is how many people it takes to sign for them, and
// is none if nobody can.
pub data Tier { band: Band, has_rule: Bool, fewest: Int? }

// Whether what the tier says is true of this amount.
pub spec fn describes(tier: Tier, company: Company, cents: Cents, day: Date) -> Bool {
  tier.has_rule == (any rule in company.rules { rule.band.has(cents) })
    and every rule in company.rules {
      if rule.band.has(cents) and can_meet(company, rule, day) {
        tier.fewest is some(count) and count <= rule.places.size
      }
    }
    and (tier.fewest is none or any rule in company.rules {
      rule.band.has(cents) and can_meet(company, rule, day) and tier.fewest == Int(rule.places.size)
    })
}

// Every amount is in one of these, and the lowest come first.
pub fn tiers_on(company: Company, day: Date) -> List<Tier> {
  claim result.first()?.band.low() == 1 and result.last()?.band.high() == max_cents
  claim every i in 1..result.size { result[i - 1].band.high() + 1 == result[i].band.low() }
  claim every tier in result {
    every cents: Cents {
      if tier.band.has(cents) { describes(tier, company, cents, day) }
    }
  }

  usable = usable_on(company, day)
  even_bands(company.rules).map(band => tier_of(band, company.rules, usable))
}

fn tier_of(band: Band, rules: [Rule], usable: [Rule]) -> Tier {
  claim result.band == band and result.has_rule == any rule in rules { rule.band.has(band.low()) }
  claim every rule in usable {
    if rule.band.has(band.low()) { result.fewest is some(count) and count <= rule.places.size }
  }

  claim result.fewest is none or any rule in usable {
    rule.band.has(band.low()) and result.fewest == Int(rule.places.size)
  }

  Tier {
    band,
    has_rule: rules.any(rule => rule.band.has(band.low())),
    fewest: usable
      .filter(rule => rule.band.has(band.low()))
      .map(rule => Int(rule.places.size))
      .min(),
  }
}

// Cuts the amounts wherever a rule's band begins or ends.
fn even_bands(rules: [Rule]) -> List<Band> {
  claim result.first()?.low() == 1 and result.last()?.high() == max_cents
  claim every i in 1..result.size { result[i - 1].high() + 1 == result[i].low() }
  claim every band in result {
    every rule in rules {
      not (band.low() < rule.band.low() <= band.high())
        and not (band.low() <= rule.band.high() < band.high())
    }
  }

  edges = distinct(
    rules.map(rule => Int(rule.band.low()))
      + rules.map(rule => rule.band.high() + 1)
      + [1, max_cents + 1]
  )
  prove edges.has(1)
    and edges.has(max_cents + 1)
    and every edge in edges { 1 <= edge <= max_cents + 1 }
  prove every rule in rules {
    edges.has(rule.band.low()) and edges.has(rule.band.high() + 1)
  }

  prove edges.size >= 2 and edges[0] == 1 and edges[edges.size - 1] == max_cents + 1
  List.filled_by(edges.size - 1, i => Band(edges[i], edges[i + 1] - 1))
}

fn distinct<T: Ordered + Copy + Owned>(items: [T]) -> List<T> {
  claim is_ascending(result)
  claim every item in items { result.has(item) }
  claim every item in result { items.has(item) }

  in_order = items.sorted()
  var kept = List<T>()
  for i, item in in_order {
    invariant is_ascending(kept)
    invariant every done in in_order[..i] { kept.has(done) }
    invariant every other in kept { in_order[..i].has(other) }

    if kept.last() != item { kept.push(item) }
  }

  kept
}
