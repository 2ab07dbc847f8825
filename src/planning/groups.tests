import random
import /share/days { march }
import /share/money { Band, band, dollars }
import /share/policy { Office, Place }
import ./company { Holder, appoint, exporter, holder, send_away }

pub const director = Place { office: :director }
pub const manager = Place { office: :manager }

// Up to $50,000.00 takes one director, or two managers from different departments. More than that
// takes a director and a manager.
pub fn usual_rules() -> List<Rule> {
  [
    Rule { band: band("0.01", "50000"), places: [manager, manager], different_departments: true },
    Rule { band: band("0.01", "50000"), places: [director] },
    Rule { band: band("50000.01"), places: [director, manager] },
  ]
}

fn listed(company: Company, amount: Str) -> List<Text> {
  smallest(company, dollars(amount).cents, march(5)).map(
    group => group.signers
      .map(signer => {
        if signer.is_standing_in() {
          "{signer.person_id} for {signer.holder.id}"
        } else {
          signer.person_id
        }
      })
      .join(" + ")
  )
}

test "one cent more calls for different signers" {
  company = exporter(usual_rules())
  expect listed(company, "50000.00") == ["almaz", "dawit + hana", "dawit + yonas"]
  expect listed(company, "50000.01") == ["almaz + dawit", "almaz + hana", "almaz + yonas"]
}

test "a stand-in doesn't also sign as themselves" {
  var company = exporter(usual_rules())
  appoint(edit company, "hana", "almaz")
  for person in ["almaz", "yonas"] { send_away(edit company, person) }
  expect listed(company, "60000") == ["hana for almaz + dawit"]
  send_away(edit company, "dawit")
  expect listed(company, "60000").is_empty()
}

test "two stand-ins for one director aren't two directors" {
  var company = exporter([Rule { band: band("0.01"), places: [director, director] }])
  for person in ["hana", "dawit"] { appoint(edit company, person, "almaz") }
  send_away(edit company, "almaz")
  expect listed(company, "1").is_empty()
}

test "a group isn't listed if one of its members could sign alone" {
  var company = exporter(usual_rules())
  appoint(edit company, "hana", "almaz")
  send_away(edit company, "almaz")
  expect listed(company, "100") == ["hana for almaz", "dawit + yonas"]
}

test "a stand-in counts for their colleague's department" {
  var company = exporter(usual_rules())
  appoint(edit company, "hana", "dawit")
  for person in ["almaz", "dawit"] { send_away(edit company, person) }
  expect listed(company, "100") == ["hana for dawit + yonas"]
}

test "the only person who fits a later place isn't used up on an earlier one" {
  places: List<Place> = [manager, Place { office: none, department_id: "finance" }]
  expect listed(exporter([Rule { band: band("0.01"), places }]), "1")
    == ["hana + dawit", "yonas + dawit"]
}

// ## Against a slow model

const everyone: List<Text> = ["a", "b", "c", "d", "e"]

// Its bands are within 1 to 12 cents and its dates within 1 to 12 March, so that they often
// collide.
pub fn random_company(seed: u64) -> Company {
  var rng = random.new(seed), company = Company {}
  for person in everyone {
    if rng.below(5) > 0 {
      company.holders.push(holder(person, Office.all[rng.below(2)], "{rng.below(3)}"))
    }

    for _ in 0..rng.below(3) {
      first = 1 + rng.below(8)
      send_away(edit company, person, first, first + rng.below(5))
    }

    for other in everyone {
      first = 1 + rng.below(6)
      last: Int? = if rng.below(2) == 0 { none } else { first + rng.below(6) }
      if other != person and rng.below(3) == 0 { appoint(edit company, person, other, first, last) }
    }
  }

  for _ in 0..rng.below(6) { company.rules.push(random_rule(edit rng)) }
  company
}

pub fn random_rule(edit rng: random.Rng) -> Rule {
  low = 1 + rng.below(6)
  high = if rng.below(3) == 0 { money.max_cents } else { low + rng.below(6) }
  var places = List<Place>()
  for _ in 0..=rng.below(3) {
    department_id: Text? = if rng.below(4) == 0 { "{rng.below(3)}" } else { none }
    places.push(Place { office: Office.all.get(rng.below(4)), department_id })
  }

  Rule { band: Band(low, high), places, different_departments: rng.below(2) == 0 }
}

// Every way to fill the places that are left after `chosen`.
fn model_ways(company: Company, rule: Rule, day: Date, chosen: List<Signer>) -> List<List<Signer>> {
  place = rule.places.get(chosen.size) else return [chosen]
  away =
    company.absences.filter(it => it.period.first <= day <= it.period.last).map(it => it.person_id)
  people = Set.of(company.holders.map(it => it.id) + company.appointments.map(it => it.stand_in_id))
  var ways = List<List<Signer>>()
  for person in people {
    if away.has(person) or chosen.any(it => it.person_id == person) { continue }
    for source in company.holders {
      stands_in = away.has(source.id) and company.appointments.any(it => {
        (it.stand_in_id, it.holder_id) == (person, source.id)
          and it.first <= day
          and not (it.last is some(last) and last < day)
      })

      if chosen.any(it => it.holder == source) or not (person == source.id or stands_in) {
        continue
      }

      (office, department) = (source.authority.office, source.authority.department_id)
      if (place.office else office) != office
          or (place.department_id else department) != department {
        continue
      }

      if rule.different_departments
          and chosen.any(it => it.holder.authority.department_id == department) {
        continue
      }

      ways += model_ways(
        company,
        rule,
        day,
        chosen + [Signer { person_id: person, holder: source }],
      )
    }
  }

  ways
}

// Every group that could sign, including those with someone to spare.
pub fn model_groups(company: Company, cents: Cents, day: Date) -> List<Group> {
  company.rules
    .filter(rule => rule.band.from.cents <= cents <= (rule.band.to?.cents else cents))
    .flat_map(rule => model_ways(company, rule, day, []).map(signers => Group { rule, signers }))
}

// For each set of people who can sign and can't spare anyone, their ways with the fewest stand-ins.
pub fn model_choices(company: Company, cents: Cents, day: Date) -> List<List<Group>> {
  var by_people = Map<List<Text>, List<Group>>()
  for group in model_groups(company, cents, day) {
    by_people.get_or_insert(group.signers.map(it => it.person_id).sorted(), []).push(group)
  }

  var choices = List<List<Group>>()
  for people, ways in by_people {
    if by_people.any((fewer, _) => fewer != people and fewer.all(it => people.has(it))) { continue }
    stand_ins = ways.map(way => way.signers.count(it => it.person_id != it.holder.id))
    choices.push(
      ways.filter(way => way.signers.count(it => it.person_id != it.holder.id) == stand_ins.min())
    )
  }

  choices
}

test "each set of people who can't spare anyone is listed once, in a way with the fewest stand-ins" (
  seed: u64,
) {
  company = random_company(seed)
  for cents in [2, 5, 7] {
    day = march(cents + 1)
    (found, choices) = (smallest(company, cents, day), model_choices(company, cents, day))
    for ways in choices { expect found.count(group => ways.has(group)) == 1 }
    expect found.map(it => it.signers.size) == choices.map(ways => ways[0].signers.size).sorted()
  }
}

test "someone signs for themselves, though a colleague whom they stand in for comes first" {
  var company = exporter([Rule { band: band("0.01"), places: [manager] }])
  for person in ["dawit", "yonas"] {
    appoint(edit company, "hana", person)
    send_away(edit company, person)
  }

  expect listed(company, "100") == ["hana"]
}

test "someone who could sign either way is listed as signing for themselves" {
  var company = exporter(usual_rules())
  appoint(edit company, "yonas", "hana")
  send_away(edit company, "hana")
  expect listed(company, "100") == ["almaz", "dawit + yonas"]
}
