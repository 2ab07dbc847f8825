// How absences and appointments change what can be signed for.
part of groups

// Whatever can be signed for on some day could be on any day with everyone in. So a gap that's
// there with everyone in is there on every day, whoever stands in for whom.
pub proof fn absences_never_help(company: Company, all_in: Company, day: Date, other_day: Date) {
  require has_same_authority(company, all_in) and all_in.absences.is_empty()
  claim every cents: Cents {
    if can_sign(company, cents, day) { can_sign(all_in, cents, other_day) }
  }

  prove every rule in company.rules {
    every way: List<Signer> {
      if can_meet_with(company, rule, way, day) { can_meet(all_in, rule, other_day) }
    }
  } by {
    prove can_meet_with(
      all_in,
      rule,
      way.map(it => Signer { person_id: it.holder.id, holder: it.holder }),
      other_day,
    )
  }
}

// Whatever can be signed for could still be with more appointments.
pub proof fn stand_ins_never_hurt(company: Company, helped: Company) {
  require helped.rules == company.rules and helped.absences == company.absences
  require every holder: Holder { helped.holders.has(holder) == company.holders.has(holder) }
  require every it in company.appointments { helped.appointments.has(it) }
  claim every cents: Cents {
    every day: Date {
      if can_sign(company, cents, day) { can_sign(helped, cents, day) }
    }
  }
}

// Taking an appointment away loses nothing on the days that it isn't for.
pub proof fn no_loss_on_other_days(
  company: Company,
  without: Company,
  appointment: Appointment,
  day: Date,
) {
  require without.rules == company.rules and without.absences == company.absences
  require without.holders == company.holders and not appointment.has(day)
  require every it in company.appointments { it == appointment or without.appointments.has(it) }
  claim every cents: Cents {
    if can_sign(company, cents, day) { can_sign(without, cents, day) }
  }
}
