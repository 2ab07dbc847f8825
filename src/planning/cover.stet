// The single appointments that would save a stranded contract.
part proofs/cover

import time { Date }
import /share/money { Cents }
import ./company { Appointment, Company, Holder, Signer, is_available, is_away }
import ./deadlines { Terms, is_day_left, is_stranded }
import ./groups { can_meet, can_meet_with, can_sign }
import ./search { fills, meets }

// Whether a group could sign if the appointment were made too. `appointing_does_as_foreseen` proves
// that this is what `can_sign` would then say.
pub spec fn can_sign_with(company: Company, offer: Appointment, cents: Cents, day: Date) -> Bool {
  any rule in company.rules {
    rule.band.has(cents) and any way: List<Signer> {
      fills(rule, way) and every signer in way { is_available_with(company, offer, signer, day) }
    }
  }
}

// Whether the appointment is for just one of the contract's days left, and a group could then sign
// it on that day. An offer isn't for any contract until it's chosen.
pub spec fn saves(offer: Appointment, company: Company, terms: Terms, today: Date) -> Bool {
  offer.last == offer.first
    and offer.contract_id is none
    and is_day_left(terms, today, offer.first)
    and can_sign_with(company, offer, terms.cents, offer.first)
}

// All of the earliest day's. `people` are the ids of those who could be appointed.
pub fn earliest_offers(
  company: Company,
  people: [Text],
  terms: Terms,
  today: Date,
) -> List<Appointment> {
  proved require is_stranded(company, terms, today)
  claim every offer in result {
    people.has(offer.stand_in_id)
      and saves(offer, company, terms, today)
      and offer.first == result[0].first
  }

  claim every offer: Appointment {
    if people.has(offer.stand_in_id) and saves(offer, company, terms, today) {
      result.has(offer) or (result.first() is some(earlier) and earlier.first < offer.first)
    }
  }

  for day in max(terms.period.first, today).through(terms.period.last) {
    found = offers_on(company, people, terms.cents, day)
    if not found.is_empty() { return found }
  }

  []
}

// The appointments for that day alone which would let a group sign for the amount.
pub fn offers_on(company: Company, people: [Text], cents: Cents, day: Date) -> List<Appointment> {
  proved require not can_sign(company, cents, day)
  claim every offer: Appointment {
    result.has(offer)
      == (people.has(offer.stand_in_id)
        and is_just_for(offer, day)
        and can_sign_with(company, offer, cents, day))
  }

  // This is why only the candidates have to be tried.
  prove every offer: Appointment {
    if can_sign_with(company, offer, cents, day) { takes_effect(offer, company, day) }
  } by {
    only_cover_helps(company, offer, cents, day)
  }

  signers = company.signers_on(day)
  candidates(company, people, day).filter(offer => would_help(company, signers, offer, cents, day))
}

// Each person who is in, for each signer who is away.
fn candidates(company: Company, people: [Text], day: Date) -> List<Appointment> {
  claim every offer: Appointment {
    result.has(offer)
      == (people.has(offer.stand_in_id)
        and is_just_for(offer, day)
        and takes_effect(offer, company, day))
  }

  away = company.away_on(day)
  absent = company.holders.map(holder => holder.id).filter(id => away.has(id))
  present = people.filter(id => not away.has(id))
  var pairs = List<Appointment>()
  for i, holder_id in absent {
    invariant every offer: Appointment {
      pairs.has(offer)
        == (absent[..i].has(offer.holder_id)
          and present.has(offer.stand_in_id)
          and is_just_for(offer, day))
    }

    pairs += present.map(stand_in_id => Appointment {
      holder_id,
      stand_in_id,
      first: day,
      last: day,
    })
  }

  pairs
}

// `signers` are those who are there without the offer.
fn would_help(
  company: Company,
  signers: [Signer],
  offer: Appointment,
  cents: Cents,
  day: Date,
) -> Bool {
  proved require offer.has(day) and takes_effect(offer, company, day)
  proved require every signer: Signer { signers.has(signer) == is_available(company, signer, day) }
  claim result == can_sign_with(company, offer, cents, day)

  covered = company.holders.filter(holder => holder.id == offer.holder_id)
  everyone = signers + covered.map(holder => Signer { person_id: offer.stand_in_id, holder })
  prove every signer: Signer {
    everyone.has(signer) == is_available_with(company, offer, signer, day)
  }

  company.rules.any(rule => rule.band.has(cents) and search.can_be_met(rule, everyone))
}
