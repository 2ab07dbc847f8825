// The stand-ins who would save a stranded contract, for the secretary to choose from.
import calls
import time { Date }
import unicode
import server/backend { Now, Staff, Tx }
import /share/days
import ./directory
import ./planning/company { Appointment }
import ./planning/cover { saves }
import ./planning/deadlines { Terms, is_day_left, is_stranded }
import ./planning/groups { can_sign }
import ./stand_ins
import ./state { State }

pub data Party { id: Text, name: Text, title: Text }
pub data Offer { stand_in: Party, holder: Party, day: Date }

// Only a stranded contract has offers.
pub data Advice { is_stranded: Bool, offers: List<Offer> }

const would_not_save = "That would no longer save the contract, so nobody was appointed."

export query list(_: Staff, db: State, now: Now, contract_id: Text) -> Advice {
  spec today = days.today_at(now)
  claim succeeds and match db.contracts.row(contract_id) {
    some(contract) if is_stranded(db.company(), contract.terms(), today) => {
      result.is_stranded and are_right(result.offers, db, contract.terms(), today)
    }
    else => not result.is_stranded and result.offers.is_empty()
  }

  terms = stranded_terms(db, contract_id, days.today_at(now))
    else return Advice { is_stranded: false, offers: [] }
  found = cover.earliest_offers(db.company(), everyone_here(db), terms, days.today_at(now))
  offers = found.map(it => Offer {
    stand_in: party(db, it.stand_in_id),
    holder: party(db, it.holder_id),
    day: it.first,
  })

  Advice { is_stranded: true, offers: offers.sorted_by(offer => rank(db, offer)) }
}

// Each offer would save the contract, all are for one day, and any other that would is for a later
// one.
spec fn are_right(offers: [Offer], db: State, terms: Terms, today: Date) -> Bool {
  every offer in offers {
    offer.day == offers[0].day
      and any it: Appointment { is_for(offer, it) and helps(it, db, terms, today) }
  }
    and every it: Appointment {
      if helps(it, db, terms, today) {
        any offer in offers { is_for(offer, it) or offer.day < it.first }
      }
    }
}

spec fn is_for(offer: Offer, it: Appointment) -> Bool {
  offer.stand_in.id == it.stand_in_id and offer.holder.id == it.holder_id and offer.day == it.first
}

spec fn helps(it: Appointment, db: State, terms: Terms, today: Date) -> Bool {
  db.works_here(it.stand_in_id) and saves(it, db.company(), terms, today)
}

fn rank(db: State, offer: Offer) -> (Bool, Text, Text) {
  has_no_authority = not db.authorities.has(offer.stand_in.id)
  (has_no_authority, unicode.lower(offer.stand_in.name), unicode.lower(offer.holder.name))
}

fn party(db: State, id: Str) -> Party {
  Party { id, name: db.name_of(id), title: directory.title_of(db, id) }
}

// The screen may be out of date, so the offer is worked out again.
export mutation choose(
  _: Staff,
  edit db: State,
  edit tx: Tx,
  contract_id: Text,
  stand_in_id: Text,
  holder_id: Text,
  day: Date,
) {
  // It only appoints the offer that was chosen, for a contract that was stranded and now isn't.
  spec before = old db
  claim if succeeds {
    every id: Text {
      db.appointments.row(id) == before.appointments.row(id)
        or (db.appointments.row(id) is some(it)
          and (it.stand_in_id, it.holder_id, it.first) == (stand_in_id, holder_id, day)
          and it.last == day
          and it.contract_id == contract_id)
    }
  }

  claim if succeeds and db.company() returns helped {
    before.contracts.row(contract_id) is some(contract)
      and is_stranded(before.company(), contract.terms(), days.today_at((old tx).now))
      and is_day_left(contract.terms(), days.today_at((old tx).now), day)
      and can_sign(helped, contract.amount.cents, day)
  }

  (company, today) = (db.company(), days.today_at(tx.now))
  terms = stranded_terms(db, contract_id, today)
    else fail calls.invalid("That contract is no longer stranded, so nobody was appointed.")
  if day < today or not terms.period.has(day) { fail calls.invalid(would_not_save) }
  offer = cover.offers_on(company, everyone_here(db), terms.cents, day)
      .first_where(it => it.stand_in_id == stand_in_id and it.holder_id == holder_id)
    else fail calls.invalid(would_not_save)

  stand_ins.add(
    edit db,
    edit tx,
    offer.stand_in_id,
    offer.holder_id,
    offer.first,
    offer.last,
    contract_id,
  )
  spec appointment = Appointment { ..offer, contract_id }
  prove any key: Text {
    before.appointments.row(key) is none
      and db.appointments.row(key) == appointment
      and every id: Text {
        id == key or db.appointments.row(id) == before.appointments.row(id)
      }
  }

  prove if db.company() returns helped { can_sign(helped, terms.cents, day) } by {
    if db.company() returns helped {
      cover.appointing_does_as_foreseen(company, helped, appointment, terms.cents, day)
    }
  }
}

// Returns none if the contract isn't stranded, or has been removed.
fn stranded_terms(db: State, contract_id: Str, today: Date) -> Terms? {
  claim match db.contracts.row(contract_id) {
    some(contract) if is_stranded(db.company(), contract.terms(), today) =>
      result == contract.terms()
    else => result is none
  }

  terms = (try db.contracts.get(contract_id)).terms()
  if deadlines.standings(db.company(), [terms], today)[0] is :stranded(_, _) { terms } else { none }
}

fn everyone_here(db: State) -> List<Text> {
  claim every id: Text { result.has(id) == db.works_here(id) }

  db.people.all().keys().filter(id => db.works_here(id))
}
