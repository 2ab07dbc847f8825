// The stand-ins, whom the secretary appoints.
import calls
import fields
import time { Date }
import server/backend { Now, Staff, Tx, User }
import /share/days { Period }
import ./aftermath { LeftOver }
import ./directory
import ./history
import ./planning/company { Appointment }
import ./state { State, is_extended, is_recorded }

// A stand-in is `ready` while their colleague is in.
pub type Status = signing | also_away | ready | upcoming | ended

// The contract that an appointment was chosen to save.
pub type ForContract = never_had_one | titled(Text) | removed

pub data StandInRow {
  key id: Text,
  stand_in: Text,
  own_title: Text,
  holder: Text,
  holder_title: Text,
  term: Text,
  status: Status,
  contract: ForContract,
}

pub StandInRow is fields.Fields

export query list(_: User, db: State, now: Now) -> List<StandInRow> {
  today = days.today_at(now)
  away = db.company().away_on(today)
  rows = db.appointments.all().map(row => {
    appointment = row.value()
    StandInRow {
      id: row.key(),
      stand_in: db.name_of(appointment.stand_in_id),
      own_title: directory.title_of(db, appointment.stand_in_id),
      holder: db.name_of(appointment.holder_id),
      holder_title: directory.title_of(db, appointment.holder_id),
      term: term_of(appointment),
      status: status_of(appointment, today, away),
      contract: contract_of(db, appointment),
    }
  })

  rows.sorted_by(row => Int(row.status))
}

pub fn contract_of(db: State, appointment: Appointment) -> ForContract {
  id = appointment.contract_id else return :never_had_one
  contract = db.contracts.get(id) else return :removed
  :titled(contract.title)
}

fn status_of(appointment: Appointment, today: Date, away: [Text]) -> Status {
  if today < appointment.first { return :upcoming }
  if not appointment.has(today) { return :ended }
  if not away.has(appointment.holder_id) { return :ready }
  if away.has(appointment.stand_in_id) { :also_away } else { :signing }
}

// The appointments that still give authority for no reason, earliest first.
export query left_over(_: Staff, db: State, now: Now) -> List<LeftOver> {
  claim succeeds and aftermath.are_left_over(result, db, db.company(), days.today_at(now))

  aftermath.left_over_in(db, db.company(), days.today_at(now))
}

export mutation appoint(
  _: Staff,
  edit db: State,
  edit tx: Tx,
  stand_in_id: Text,
  holder_id: Text,
  first: Date,
  last: Date?,
) {
  add(edit db, edit tx, stand_in_id, holder_id, first, last, none)
}

pub fn add(
  edit db: State,
  edit tx: Tx,
  stand_in_id: Text,
  holder_id: Text,
  first: Date,
  last: Date?,
  contract_id: Text?,
) {
  check_people(db, stand_in_id, holder_id)
  if last is some(day) {
    if day < first {
      fail calls.invalid("The last day can't be before the first.", field: "last")
    }

    if day < days.today_at(tx.now) {
      fail calls.invalid("That day has already passed.", field: "last")
    }
  }

  appointment = Appointment { holder_id, stand_in_id, first, last, contract_id }
  if db.appointments.all().values().any(other => repeats(appointment, other)) {
    fail calls.invalid("They already stand in for that colleague on some of those days.")
  }

  id = tx.new_id()
  db.appointments.insert(id, appointment)
  history.record(edit db, edit tx, :appointment, id, "Appointed {described(db, appointment)}")
}

fn check_people(db: State, stand_in_id: Str, holder_id: Str) {
  if not db.authorities.has(holder_id) {
    fail calls.invalid("They have no authority to pass on.", field: "holder_id")
  }

  if not db.works_here(stand_in_id) {
    fail calls.invalid("That person no longer works here.", field: "stand_in_id")
  }

  if stand_in_id == holder_id {
    fail calls.invalid("Nobody can stand in for themselves.", field: "stand_in_id")
  }
}

fn repeats(a: Appointment, b: Appointment) -> Bool {
  a.holder_id == b.holder_id
    and a.stand_in_id == b.stand_in_id
    and (a.has(b.first) or b.has(a.first))
}

// An appointment is never edited, so its id is enough to say what the secretary saw.
export mutation remove(_: Staff, edit db: State, edit tx: Tx, id: Text) {
  end(edit db, edit tx, id)
}

pub fn end_each(edit db: State, edit tx: Tx, is_ending: pure fn(Appointment) -> Bool) {
  claim every id: Text { not (db.appointments.row(id) is some(it) and is_ending(it)) }
  claim every id: Text {
    was = (old db).appointments.row(id)
    db.appointments.row(id) == if was is some(it) and is_ending(it) { none } else { was }
  }

  ids = db.appointments.all().keys()
  for done, id in ids {
    invariant is_extended(old db.history, db.history)

    // No entry is put under any name but the one that its author has now.
    invariant every key: Text {
      db.history.row(key) == (old db).history.row(key)
        or db.history.row(key)?.author_name == (old db).name_of((old tx).user_id)
    }

    invariant every other: Text {
      db.appointments.row(other) == (old db).appointments.row(other)
        or (db.appointments.row(other) is none
          and (old db).appointments.row(other) is some(it)
          and is_ending(it)
          and is_recorded(old db.history, db.history, :appointment, other))
    }

    invariant every i in 0..done {
      not (db.appointments.row(ids[i]) is some(it) and is_ending(it))
    }

    if db.appointments.get(id) is some(appointment) and is_ending(appointment) {
      end(edit db, edit tx, id)
    }
  }
}

fn end(edit db: State, edit tx: Tx, id: Str) {
  appointment = db.appointments.get(id) else return
  db.appointments.remove(id)
  history.record(edit db, edit tx, :appointment, id, "Removed {described(db, appointment)}")
}

pub fn described(db: State, appointment: Appointment) -> Text {
  (stand_in, holder) = (db.name_of(appointment.stand_in_id), db.name_of(appointment.holder_id))
  "{stand_in} as stand-in for {holder}, {term_of(appointment)}"
}

pub fn term_of(appointment: Appointment) -> Text {
  last = appointment.last else return "{days.label(appointment.first)} onward"
  Period { first: appointment.first, last }.label()
}
