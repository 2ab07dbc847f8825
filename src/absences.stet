// A person's own absences.
import calls { Edit, Seen }
import time { Date }
import server/backend { Now, Tx, User }
import server/private_rows { Private }
import /share/days { Period }
import /share/money { Cents }
import ./access
import ./contracts { ListedContract }
import ./planning/company { Absence, Company, has_same_authority }
import ./planning/coverage { Shortfall, is_lost, shows_gap }
import ./state { State }

pub type Note = state.Note
pub data Details { period: Period, note: Note }
pub data OwnAbsence { key id: Text, details: Details }

// The earliest comes first.
export query mine(user: User, db: State) -> List<OwnAbsence> {
  own = access.own_absence_ids(db, user.id).map(id => shown(db, user, id))
  own.sorted_by(absence => absence.details.period.first)
}

fn shown(db: State, user: User, id: Str) -> OwnAbsence {
  period = access.own_absence(db, user.id, id).period
  OwnAbsence { id, details: Details { period, note: access.note_on(db, user, id) } }
}

// The amounts that nobody could sign for just because the user is away, and the contracts that
// couldn't be signed, as they would then stand.
pub data Preview { shortfalls: List<Shortfall>, stranded: List<ListedContract> }

// If `period` is in place of one of the user's absences, `replacing` is that one's id. The tests of
// secrets can try every combination of these inputs for one query, but not for two.
// allow(mass-assignment): Nothing is saved.
export query preview(user: User, db: State, now: Now, period: Period, replacing: Text?) -> Preview {
  spec planned = Absence { person_id: user.id, period }
  claim if company_without(db, user.id, replacing) returns others {
    succeeds and shows_losses(result.shortfalls, others, planned) and every id: Text {
      (any it in result.stranded { it.saved.id == id })
        == contracts.is_lost(db, id, others, others.with_absence(planned), days.today_at(now))
    }
  }

  (without, today) = (company_without(db, user.id, replacing), days.today_at(now))
  away = without.with_absence(Absence { person_id: user.id, period })
  Preview {
    shortfalls: coverage.shortfalls(without, away, period),
    stranded: contracts.listed(db, user, away, contracts.lost(db, without, away, today), today),
  }
}

// The amounts that nobody could sign for just because of one of the user's saved absences.
export query impact(user: User, db: State, id: Text) -> List<Shortfall> {
  claim if db.absences.row(id) is some(saved) and company_without(db, user.id, id) returns others {
    succeeds and shows_losses(result, others, saved)
  }

  absence = access.own_absence(db, user.id, id)
  without = company_without(db, user.id, id)
  coverage.shortfalls(without, without.with_absence(absence), absence.period)
}

// Whether it has just the amounts and days that the absence adds to the gaps of `others`.
spec fn shows_losses(shortfalls: [Shortfall], others: Company, absence: Absence) -> Bool {
  every day: Date {
    every cents: Cents {
      shows_gap(shortfalls, cents, day)
        == (absence.period.has(day) and is_lost(others, others.with_absence(absence), cents, day))
    }
  }
}

fn company_without(db: State, user_id: Str, absence_id: Text?) -> Company {
  spec left_out = absence_id.map(id => db.absences.row(id)) else none
  claim fails == (left_out is some(absence) and absence.person_id != user_id)
  claim if succeeds {
    has_same_authority(result, db.company()) and every absence: Absence {
      result.absences.has(absence) == (db.company().absences.has(absence) and absence != left_out)
    }
  }

  var without = db.company()
  if absence_id is some(id) and db.absences.has(id) {
    replaced = access.own_absence(db, user_id, id)
    without.absences.retain(absence => absence != replaced)
  }

  without
}

// allow(mass-assignment): A Period is just the two days that the person chooses.
export mutation add(edit db: State, edit tx: Tx, details: Details) {
  check_not_over(details.period, tx.now)
  id = tx.new_id()
  check_no_overlap(db, tx.user_id, id, details.period)
  db.absences.insert(id, Absence { person_id: tx.user_id, period: details.period })
  db.notes.insert(id, Private(tx.user_id, details.note))
}

// allow(mass-assignment): A Period is just the two days that the person chooses.
export mutation update(
  user: User,
  edit db: State,
  edit tx: Tx,
  id: Text,
  change: Edit<Details>,
) -> Details {
  saved = access.own_absence(db, tx.user_id, id)
  details = change.over(shown(db, user, id).details)

  // Someone who came back early can say so afterward, and a past absence can be corrected.
  if not (saved.period.has(details.period.last) or saved.period.last < days.today_at(tx.now)) {
    check_not_over(details.period, tx.now)
  }

  check_no_overlap(db, tx.user_id, id, details.period)
  db.absences.put(id, Absence { ..saved, period: details.period })
  db.notes.put(id, Private(tx.user_id, details.note))
  details
}

// allow(mass-assignment): What was seen is only compared.
export mutation remove(user: User, edit db: State, edit tx: Tx, seen: Seen<OwnAbsence>) {
  id = seen.value.id
  _ = access.own_absence(db, tx.user_id, id)
  seen.check_unchanged(shown(db, user, id))
  db.absences.remove(id)
  db.notes.remove(id)
}

// Days that are over are most likely a slip in the month or the year, which would leave the real
// absence out.
fn check_not_over(period: Period, now: Moment) {
  if period.last < days.today_at(now) { fail calls.invalid("Those days have already passed.") }
}

fn check_no_overlap(db: State, person_id: Str, id: Str, period: Period) {
  if db.overlapping(id, Absence { person_id, period }) is some(other) {
    fail calls.invalid("You're already away {other.period.label()}. Change that absence instead.")
  }
}
