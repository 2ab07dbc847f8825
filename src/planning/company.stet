// All that decides who can sign, as plain values, and who is there to sign on a given day.
import time { Date }
import /share/days { Period }
import /share/policy { Authority, Rule }

// Someone who has authority of their own.
pub data Holder { id: Text, authority: Authority }

pub data Absence { person_id: Text, period: Period }

// With no `last` day, an appointment goes on until the secretary removes it.
pub data Appointment {
  holder_id: Text,
  stand_in_id: Text,
  first: Date,
  last: Date?,

  // The contract that it was chosen to save, which has no bearing on who can sign. An id is never
  // reused, so if no contract has this one, that contract has been removed.
  contract_id: Text? = none,
}
  where holder_id != stand_in_id, "Nobody can stand in for themselves.",
    first <= (last else first), "The last day can't be before the first."

pub fn Appointment.has(self, day: Date) -> Bool {
  claim result == not (day < @first or (@last is some(last) and day > last))

  @first <= day <= (@last else day)
}

pub fn Appointment.is_over(self, today: Date) -> Bool {
  claim result == (@last is some(last) and last < today)

  (@last else today) < today
}

pub data Company {
  rules: List<Rule> = [],
  holders: List<Holder> = [],
  absences: List<Absence> = [],
  appointments: List<Appointment> = [],
}

pub fn Company.with_nobody_away(self) -> Company {
  claim has_same_authority(result, self) and result.absences.is_empty()

  Company { ..self, absences: [] }
}

pub fn Company.with_absence(self, absence: Absence) -> Company {
  claim has_same_authority(result, self) and result.absences == @absences + [absence]

  Company { ..self, absences: @absences + [absence] }
}

pub fn Company.without(self, appointment: Appointment) -> Company {
  claim result.rules == @rules and result.holders == @holders and result.absences == @absences
  claim every it: Appointment {
    result.appointments.has(it) == (@appointments.has(it) and it != appointment)
  }

  Company { ..self, appointments: @appointments.filter(it => it != appointment) }
}

pub spec fn has_same_authority(a: Company, b: Company) -> Bool {
  a.rules == b.rules and a.holders == b.holders and a.appointments == b.appointments
}

// One capacity in which a person can sign. The holder is the person themselves, or else the
// colleague whom they stand in for.
pub data Signer { person_id: Text, holder: Holder }

pub fn Signer.is_standing_in(self) -> Bool { @person_id != @holder.id }

pub spec fn is_away(company: Company, person_id: Str, day: Date) -> Bool {
  any absence in company.absences { absence.person_id == person_id and absence.period.has(day) }
}

spec fn is_appointed(company: Company, signer: Signer, day: Date) -> Bool {
  any appointment in company.appointments {
    appointment.holder_id == signer.holder.id
      and appointment.stand_in_id == signer.person_id
      and appointment.has(day)
  }
}

pub spec fn is_available(company: Company, signer: Signer, day: Date) -> Bool {
  company.holders.has(signer.holder)
    and not is_away(company, signer.person_id, day)
    and (signer.person_id == signer.holder.id
      or (is_away(company, signer.holder.id, day) and is_appointed(company, signer, day)))
}

// The ids of the people who are away.
pub fn Company.away_on(self, day: Date) -> List<Text> {
  claim every id: Text { result.has(id) == is_away(self, id, day) }

  @absences.filter(absence => absence.period.has(day)).map(absence => absence.person_id)
}

pub fn Company.signers_on(self, day: Date) -> List<Signer> {
  claim every signer: Signer { result.has(signer) == is_available(self, signer, day) }

  away = @away_on(day)
  var signers = List<Signer>()
  for i, holder in @holders {
    invariant every signer: Signer {
      signers.has(signer) == (@holders[..i].has(signer.holder) and is_available(self, signer, day))
    }

    if away.has(holder.id) {
      signers += @stand_ins_for(holder, day).filter(stand_in => not away.has(stand_in.person_id))
    } else {
      signers.push(Signer { person_id: holder.id, holder })
    }
  }

  signers
}

fn Company.stand_ins_for(self, holder: Holder, day: Date) -> List<Signer> {
  claim every signer: Signer {
    result.has(signer) == (signer.holder == holder and is_appointed(self, signer, day))
  }

  @appointments
    .filter(appointment => appointment.holder_id == holder.id and appointment.has(day))
    .map(appointment => Signer { person_id: appointment.stand_in_id, holder })
}
