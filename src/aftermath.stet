// What becomes of a removed contract's appointments. They go with it if they can, and any that stay
// are shown to the secretary once no contract needs them.
import time { Date }
import server/backend { Tx }
import /share/days
import ./access
import ./contracts { is_lost }
import ./planning/company { Appointment, Company }
import ./planning/deadlines { is_stranded, needs }
import ./planning/groups
import ./stand_ins
import ./state { State }

// ## When the contract is removed

pub type Fate = removed | needed_by(titles: List<Text>) | left_for_secretary

// A removed contract's appointments for today or later, in words, and what became of them.
pub data Aftermath { appointments: List<Text>, fate: Fate }

// Returns none if it had no appointment for today or later.
pub fn remove_with_appointments(edit db: State, edit tx: Tx, id: Text) -> Aftermath? {
  claim strands_none(old db, db, days.today_at((old tx).now))

  spec before = old db
  today = days.today_at(tx.now)
  aftermath = aftermath_of(db, id, today, access.may_end_appointments(tx))
  db.contracts.remove(id)
  if aftermath?.fate is some(:removed) {
    stand_ins.end_each(edit db, edit tx, it => goes_with(it, id, today))
  }

  prove if before.company() returns usual and db.company() returns actual {
    not strands_another(before, id, usual, actual, today)
  } by {
    if before.company() returns usual and db.company() returns actual {
      if aftermath?.fate is not some(:removed) {
        groups.stand_ins_never_hurt(usual, actual)
      } else {
        groups.stand_ins_never_hurt(once_ended(usual, id, today), actual)
      }
    }
  }

  aftermath
}

fn aftermath_of(db: State, id: Str, today: Date, may_end: Bool) -> Aftermath? {
  claim (result is none) == every key: Text {
    not (db.appointments.row(key) is some(it) and goes_with(it, id, today))
  }

  claim if result is some(aftermath) and db.company() returns usual {
    (aftermath.fate is :removed)
      == (may_end and not strands_another(db, id, usual, once_ended(usual, id, today), today))
  }

  ending = db.appointments.all().values().filter(it => goes_with(it, id, today))
  if ending.is_empty() { return none }

  usual = db.company()
  needing =
    contracts.lost(db, usual, once_ended(usual, id, today), today).filter(row => row.0 != id)
  prove if needing.first() is some(row) {
    row.0 != id and is_lost(db, row.0, usual, once_ended(usual, id, today), today)
  }

  fate: Fate = if not needing.is_empty() {
    :needed_by(needing.map(row => row.1.title))
  } else if may_end {
    :removed
  } else {
    :left_for_secretary
  }

  Aftermath { appointments: ending.map(it => stand_ins.described(db, it)), fate }
}

fn once_ended(usual: Company, contract_id: Str, today: Date) -> Company {
  claim result.rules == usual.rules
    and result.holders == usual.holders
    and result.absences == usual.absences
  claim every it: Appointment {
    result.appointments.has(it)
      == (usual.appointments.has(it) and not goes_with(it, contract_id, today))
  }

  Company {
    ..usual,
    appointments: usual.appointments.filter(it => not goes_with(it, contract_id, today)),
  }
}

fn goes_with(appointment: Appointment, contract_id: Str, today: Date) -> Bool {
  claim result
    == (appointment.contract_id == contract_id
      and not (appointment.last is some(last) and last < today))

  appointment.contract_id == contract_id and not appointment.is_over(today)
}

// ## What a removal promises

// Every contract that's stranded afterward already was.
pub spec fn strands_none(before: State, after: State, today: Date) -> Bool {
  if before.company() returns usual and after.company() returns actual {
    every id: Text {
      if after.contracts.row(id) is some(other) and is_stranded(actual, other.terms(), today) {
        before.contracts.row(id) == other and is_stranded(usual, other.terms(), today)
      }
    }
  }
}

// Every appointment that wasn't for the contract with this id is as it was.
pub spec fn spares_others(before: State, after: State, id: Text) -> Bool {
  every key: Text {
    if before.appointments.row(key) is some(it) and it.contract_id != id {
      after.appointments.row(key) == it
    }
  }
}

// Its appointments whose day hasn't passed all go, just when a secretary removes it and no other
// contract needs them.
pub spec fn ends_rightly(
  before: State,
  after: State,
  id: Text,
  is_secretary: Bool,
  today: Date,
) -> Bool {
  if before.company() returns usual and once_ended(usual, id, today) returns ended {
    are_ended = is_secretary and not strands_another(before, id, usual, ended, today)
    every key: Text {
      was = before.appointments.row(key)
      is_gone = are_ended and was is some(it) and goes_with(it, id, today)
      after.appointments.row(key) == if is_gone { none } else { was }
    }
  }
}

// Whether any contract but the one with this id could be signed in `usual`, but not in `actual`.
spec fn strands_another(db: State, id: Str, usual: Company, actual: Company, today: Date) -> Bool {
  any other_id: Text {
    other_id != id and is_lost(db, other_id, usual, actual, today)
  }
}

// ## The appointments that are left over

pub data LeftOver { key id: Text, stand_in: Text, holder: Text, term: Text }

// Earliest first.
pub fn left_over_in(db: State, company: Company, today: Date) -> List<LeftOver> {
  claim are_left_over(result, db, company, today)

  rows = db.appointments.all().to_list()
  outlasting = rows
    .map(row => row.1)
    .filter(it => stand_ins.contract_of(db, it) is :removed and not it.is_over(today))
  contracts = db.contracts.all().values().map(it => it.terms())
  unneeded = deadlines.unneeded(company, contracts, outlasting, today)
  prove every id: Text {
    if db.contracts.row(id) is some(contract) { contracts.has(contract.terms()) }
  }

  prove every terms in contracts {
    any id: Text {
      db.contracts.row(id) is some(contract) and contract.terms() == terms
    }
  }

  prove every row in rows {
    unneeded.has(row.1) == is_left_over(row.1, db, company, today)
  }

  found = rows.filter(row => unneeded.has(row.1)).sorted_by(row => row.1.first)
  prove every row in found {
    db.appointments.row(row.0) == row.1 and is_left_over(row.1, db, company, today)
  }

  prove every row in rows { found.has(row) or not unneeded.has(row.1) }
  prove every id: Text {
    if db.appointments.has(id) {
      any row in rows { row.0 == id }
    }
  }

  prove every id: Text {
    if db.appointments.row(id) is some(it) and is_left_over(it, db, company, today) {
      any row in found { row.0 == id }
    }
  }

  found.map(((id, it)) => LeftOver {
    id,
    stand_in: db.name_of(it.stand_in_id),
    holder: db.name_of(it.holder_id),
    term: stand_ins.term_of(it),
  })
}

pub spec fn are_left_over(listed: [LeftOver], db: State, company: Company, today: Date) -> Bool {
  every id: Text {
    (any shown in listed { shown.id == id })
      == (db.appointments.row(id) is some(it) and is_left_over(it, db, company, today))
  }
}

// Whether it's for today or later, its contract has been removed, and no contract needs it.
spec fn is_left_over(it: Appointment, db: State, company: Company, today: Date) -> Bool {
  opaque
  not (it.last is some(last) and last < today)
    and it.contract_id is some(removed_id)
    and db.contracts.row(removed_id) is none
    and every id: Text {
      not (db.contracts.row(id) is some(contract) and needs(company, contract.terms(), it, today))
    }
}
