// What one more appointment would change.
part of cover

spec fn is_just_for(offer: Appointment, day: Date) -> Bool {
  offer.first == day and offer.last == day and offer.contract_id is none
}

// Whether its colleague has authority and is away, and its stand-in is in.
spec fn takes_effect(offer: Appointment, company: Company, day: Date) -> Bool {
  (any holder in company.holders { holder.id == offer.holder_id })
    and is_away(company, offer.holder_id, day)
    and not is_away(company, offer.stand_in_id, day)
}

spec fn is_available_with(company: Company, offer: Appointment, signer: Signer, day: Date) -> Bool {
  is_available(company, signer, day)
    or (company.holders.has(signer.holder)
      and signer.person_id == offer.stand_in_id
      and signer.holder.id == offer.holder_id
      and offer.has(day)
      and takes_effect(offer, company, day))
}

proof fn only_cover_helps(company: Company, offer: Appointment, cents: Cents, day: Date) {
  require not can_sign(company, cents, day)
  claim if can_sign_with(company, offer, cents, day) { takes_effect(offer, company, day) }
}

// `helped` is the company once the appointment has been made.
pub proof fn appointing_does_as_foreseen(
  company: Company,
  helped: Company,
  offer: Appointment,
  cents: Cents,
  day: Date,
) {
  require helped.rules == company.rules and helped.absences == company.absences
  require every holder: Holder { helped.holders.has(holder) == company.holders.has(holder) }
  require every it: Appointment {
    helped.appointments.has(it) == (company.appointments.has(it) or it == offer)
  }

  claim can_sign(helped, cents, day) == can_sign_with(company, offer, cents, day)

  prove every id: Text { is_away(helped, id, day) == is_away(company, id, day) }
}
