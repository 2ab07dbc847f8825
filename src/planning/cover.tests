import random
import /share/days { in_march, march }
import /share/money { band, dollars }
import /share/policy { Rule }
import ./company { appoint, exporter, send_away }
import ./deadlines { model_standing, random_terms }
import ./groups { director, model_groups, random_company, usual_rules }

fn offered(company: Company, first: Int, last: Int) -> List<Text> {
  terms = Terms { cents: dollars("60000").cents, period: in_march(first, last) }
  earliest_offers(company, ["almaz", "dawit", "hana", "yonas", "selam"], terms, march(5))
    .map(it => "{it.stand_in_id} for {it.holder_id} on {it.first.day}")
}

test "the only manager who is in isn't offered, and nor is a day that has passed" {
  var company = exporter(usual_rules())
  send_away(edit company, "almaz")
  for person in ["dawit", "yonas"] { send_away(edit company, person, 5, 5) }
  expect offered(company, 1, 9) == ["selam for almaz on 5"]
}

test "an offer may free someone who stands in already to sign for themselves" {
  var company = exporter(usual_rules())
  for person in ["almaz", "dawit", "yonas"] { send_away(edit company, person) }
  appoint(edit company, "hana", "almaz")
  expect offered(company, 5, 5)
    == ["selam for almaz on 5", "selam for dawit on 5", "selam for yonas on 5"]
}

test "a second stand-in for one director isn't offered as a second director" {
  var company = exporter([Rule { band: band("0.01"), places: [director, director] }])
  send_away(edit company, "almaz")
  appoint(edit company, "hana", "almaz")
  expect offered(company, 5, 9).is_empty()
}

// ## Against a slow model

// Tries everyone for everyone else on each day left, whether or not they're away.
pub fn model_offers(
  company: Company,
  people: [Text],
  terms: Terms,
  today: Date,
) -> List<Appointment> {
  var found = List<Appointment>()
  for day in terms.period.first.through(terms.period.last) {
    if day < today or not found.is_empty() { continue }
    for stand_in_id in people {
      for holder_id in people {
        if holder_id == stand_in_id { continue }
        offer = Appointment { holder_id, stand_in_id, first: day, last: day }
        helped = Company { ..company, appointments: company.appointments + [offer] }
        if not model_groups(helped, terms.cents, day).is_empty() { found.push(offer) }
      }
    }
  }

  found
}

test "the offers are just the earliest appointments that would help, each once" (seed: u64) {
  var rng = random.new(seed +% 1)
  (company, today) = (random_company(seed), march(1 + rng.below(6)))
  people: List<Text> = ["a", "b", "c", "d", "e", "f"]
  for _ in 0..8 {
    terms = random_terms(edit rng)
    if model_standing(company, terms, today) is not :stranded(_, _) { continue }
    found = earliest_offers(company, people, terms, today)
    expect found.sorted_by(it => (it.stand_in_id[..], it.holder_id[..]))
      == model_offers(company, people, terms, today)
  }
}
