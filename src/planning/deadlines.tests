import random
import /share/days { date, in_march, march }
import /share/money { dollars }
import ./company { Absence, appoint, exporter, send_away }
import ./coverage { sample_amounts }
import ./groups { model_groups, random_company, usual_rules }

fn large(period: Period) -> Terms { Terms { cents: dollars("60000").cents, period } }

test "a contract's next chance may come from a stand-in, or never come" {
  var company = exporter(usual_rules())
  (first, last) = (march(10), date("9999-12-31"))
  company.absences.push(Absence { person_id: "almaz", period: Period { first, last } })
  appoint(edit company, "hana", "almaz", 20, 20)
  contracts = [in_march(9, 12), in_march(10, 19), in_march(21, 21), Period { first: last, last }]
  expect standings(company, contracts.map(large), march(1)) == [
    :can_be_signed(march(9)),
    :stranded(true, march(20)),
    :stranded(true, none),
    :stranded(true, none),
  ]
}

// ## Against a slow model

// Generated absences and appointments are over by 12 March, so nothing changes after the 13th.
pub fn model_standing(company: Company, terms: Terms, today: Date) -> Standing {
  days_left = terms.period.first.through(terms.period.last).filter(day => day >= today)
  if days_left.is_empty() { return :overdue }
  for day in days_left {
    if not model_groups(company, terms.cents, day).is_empty() { return :can_be_signed(day) }
  }

  later = terms.period.last.through(march(16))[1..].list()
  :stranded(
    company.rules.any(
      rule => rule.band.from.cents <= terms.cents <= (rule.band.to?.cents else terms.cents)
    ),
    later.first_where(day => not model_groups(company, terms.cents, day).is_empty()),
  )
}

pub fn random_terms(edit rng: random.Rng) -> Terms {
  first = 1 + rng.below(10)
  cents = sample_amounts[rng.below(sample_amounts.size)]
  Terms { cents, period: in_march(first, first + rng.below(4)) }
}

test "each contract stands where the groups on its days say that it does" (seed: u64) {
  var rng = random.new(seed +% 1)
  (company, today) = (random_company(seed), march(1 + rng.below(6)))
  contracts = List.filled_by(rng.below(12), _ => random_terms(edit rng))
  expect standings(company, contracts, today)
    == contracts.map(terms => model_standing(company, terms, today))
}

test "a change strands just the contracts that could be signed before it, and can't after" (
  seed: u64,
) {
  var rng = random.new(seed +% 1)
  (usual, today) = (random_company(seed), march(1 + rng.below(6)))
  other = random_company(seed +% 2)
  actual = Company { ..usual, absences: other.absences, appointments: other.appointments }
  contracts = List.filled_by(rng.below(12), _ => random_terms(edit rng))
  expect stranded_by(usual, actual, contracts, today) == contracts.filter(terms => {
    model_standing(usual, terms, today) is :can_be_signed(_)
      and model_standing(actual, terms, today) is :stranded(_, _)
  })
}

test "an appointment is unneeded unless it alone keeps a contract from being stranded" (seed: u64) {
  var rng = random.new(seed +% 1)
  (company, today) = (random_company(seed), march(1 + rng.below(6)))
  contracts = List.filled_by(rng.below(12), _ => random_terms(edit rng))
  expected = company.appointments.filter(appointment => {
    others = Company {
      ..company,
      appointments: company.appointments.filter(it => it != appointment),
    }

    contracts.all(terms => {
      model_standing(company, terms, today) is :stranded(_, _)
        or model_standing(others, terms, today) is not :stranded(_, _)
    })
  })

  expect unneeded(company, contracts, company.appointments, today) == expected
}
