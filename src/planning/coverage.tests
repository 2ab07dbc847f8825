import /share/days { date, in_march, march }
import /share/money { band, dollars }
import ./company { Absence, appoint, exporter, send_away }
import ./groups { model_groups, random_company, usual_rules }

fn due_to_absence(company: Company, period: Period) -> List<Shortfall> {
  shortfalls(company.with_nobody_away(), company, period)
}

test "a stand-in closes a gap on just the days when they can sign" {
  var company = exporter(usual_rules())
  send_away(edit company, "almaz", 10, 20)
  appoint(edit company, "hana", "almaz", 13, 18)
  send_away(edit company, "hana", 18, 19)
  expect due_to_absence(company, in_march(1, 31)) == [
    Shortfall { period: in_march(10, 12), bands: [band("50000.01")] },
    Shortfall { period: in_march(18, 20), bands: [band("50000.01")] },
  ]

  expect next_chance(company, dollars("60000").cents, march(10)) == march(13)
  expect next_chance(company, dollars("60000").cents, march(18)) == march(21)
}

test "an absence may run to the end of the calendar" {
  var company = exporter(usual_rules())
  always = Period { first: date("0000-01-01"), last: date("9999-12-31") }
  company.absences.push(Absence { person_id: "almaz", period: always })
  expect due_to_absence(company, always)
    == [Shortfall { period: always, bands: [band("50000.01")] }]
  expect next_chance(company, dollars("60000").cents, march(1)) is none
}

test "with no rules, nobody can sign for anything" {
  expect gaps_on(exporter(), march(1)) == [band("0.01")]
  expect tiers_on(exporter(), march(1))
    == [Tier { band: band("0.01"), has_rule: false, fewest: none }]
}

test "shortfalls, tiers and the next chance agree with the groups on each day" (seed: u64) {
  company = random_company(seed)
  found = due_to_absence(company, in_march(2, 11))
  for cents in [1 + Int(seed % 12), max_cents] {
    is_usual = not groups.smallest(company.with_nobody_away(), cents, march(1)).is_empty()
    var next_signable: Date? = none
    for day in march(2).through(march(14)).reversed() {
      fewest = groups.smallest(company, cents, day).first().map(group => Int(group.signers.size))
      is_shown = found.any(it => it.period.has(day) and it.bands.any(lost => lost.has(cents)))
      expect is_shown == (is_usual and fewest is none and day <= march(11))
      expect tiers_on(company, day).filter(tier => tier.band.has(cents)).map(tier => tier.fewest)
        == [fewest]
      if fewest is none {
        expect next_chance(company, cents, day) == next_signable
      } else {
        next_signable = day
      }
    }
  }
}

test "one more absence is blamed for just the gaps that the others don't leave already" (
  seed: u64,
) {
  actual = random_company(seed)
  for i, absence in actual.absences[..min(3, actual.absences.size)] {
    var usual = copy actual
    usual.absences.remove(i)
    found = shortfalls(usual, usual.with_absence(absence), absence.period)
    expect day_by_day(found) == model_losses(usual, actual, absence.period)
    for k in 1..found.size {
      (earlier, later) = (found[k - 1], found[k])
      expect earlier.bands != later.bands or earlier.period.last.plus_days(1) != later.period.first
    }
  }
}

// A generated band ends by 11 cents or else has no end, so these stand for all amounts.
pub const sample_amounts: List<Cents> = [1, 2, 3, 4, 5, 6, 7, 8, 9, 10, 11, 12, max_cents]

pub fn amounts_in(bands: [Band]) -> List<Cents> {
  bands.flat_map(band => sample_amounts.filter(cents => band.has(cents)))
}

pub fn day_by_day(runs: [Shortfall]) -> List<(Date, List<Cents>)> {
  runs.flat_map(
    run => run.period.first.through(run.period.last).map(day => (day, amounts_in(run.bands)))
  )
}

pub fn model_gaps(company: Company, day: Date) -> List<Cents> {
  sample_amounts.filter(cents => model_groups(company, cents, day).is_empty())
}

pub fn model_losses(usual: Company, actual: Company, period: Period) -> List<(Date, List<Cents>)> {
  period.first.through(period.last).filter_map(day => {
    usual_gaps = model_gaps(usual, day)
    lost = model_gaps(actual, day).filter(cents => not usual_gaps.has(cents))
    if lost.is_empty() { none } else { some((day, lost)) }
  })
}
