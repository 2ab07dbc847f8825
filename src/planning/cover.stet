// The single appointments that would save a stranded contract.
import time { Date }
import /share/money { Cents }
import ./company { Appointment, Company, Signer, is_available }
import ./coverage
import ./deadlines { Terms, is_day_left, is_stranded }
import ./groups { can_meet, can_sign }

// Whether the appointment is for just one of the contract's days left, and a group could then sign
// it on that day.
pub spec fn saves(offer: Appointment, company: Company, terms: Terms, today: Date) -> Bool {
  offer.last == offer.first
    and is_day_left(terms, today, offer.first)
    and can_sign(company.with_appointment(offer), terms.cents, offer.first)
}

// All of the earliest day's. `people` are the ids of those who could be appointed.
pub fn earliest_offers(
  company: Company,
  people: [Text],
  terms: Terms,
  today: Date,
) -> List<Appointment> {
  proved require is_stranded(company, terms, today)
  claim every offer in result {
    people.has(offer.stand_in_id)
      and saves(offer, company, terms, today)
      and offer.first == result[0].first
  }

  claim every offer: Appointment {
    if people.has(offer.stand_in_id) and saves(offer, company, terms, today) {
      result.has(offer) or (result.first() is some(earlier) and earlier.first < offer.first)
    }
  }

  for day in max(terms.period.first, today).through(terms.period.last) {
    found = offers_on(company, people, terms.cents, day)
    if not found.is_empty() { return found }
  }

  []
}

// The appointments for that day alone which would let a group sign for the amount.
pub fn offers_on(company: Company, people: [Text], cents: Cents, day: Date) -> List<Appointment> {
  proved require not can_sign(company, cents, day)
  claim every offer: Appointment {
    result.has(offer)
      == (people.has(offer.stand_in_id)
        and offer.first == day
        and offer.last == day
        and can_sign(company.with_appointment(offer), cents, day))
  }

  // Hundreds of pairs may be tried, so what has no bearing on them is left out first.
  relevant = company.narrowed_to(cents, day)
  away = company.away_on(day)
  present = people.filter(id => not away.has(id))
  company.holders
    .filter(holder => away.has(holder.id))
    .flat_map(holder => present.map(stand_in_id => Appointment {
      holder_id: holder.id,
      stand_in_id,
      first: day,
      last: day,
    }))
    .filter(offer => coverage.is_signable(relevant.with_appointment(offer), cents, day))
}
