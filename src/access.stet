// Who may see and do what. An export that takes `Staff` is only for the secretary, and every other
// test of who the user is belongs here.
import calls
import server/backend { Tx, User }
import server/private_rows
import ./planning/company { Absence }
import ./roles { Role }
import ./state { Contract, Note, State }

pub fn is_secretary(user: User) -> Bool { roles.with_rank(user.role) is :secretary }

pub fn own_absence_ids(db: State, user_id: Str) -> List<Text> {
  db.absences.all_with_key(it => it.person, user_id).keys()
}

pub fn own_absence(db: State, user_id: Str, id: Str) -> Absence {
  absence = db.absences.get(id) else fail calls.not_found("That absence has been removed.")
  if absence.person_id != user_id {
    fail calls.forbidden("You can only change your own absences.")
  }

  absence
}

pub fn may_change(user: User, contract: Contract) -> Bool {
  contract.owner_id == user.id or is_secretary(user)
}

pub fn contract_to_change(db: State, user: User, id: Str) -> Contract {
  contract = db.contracts.get(id) else fail calls.not_found("That contract has been removed.")
  if not may_change(user, contract) {
    fail calls.forbidden("Only its owner or a secretary can change a contract.")
  }

  contract
}

// Only a secretary changes who has authority, even by removing a contract. This goes by the
// change's own role, as `State.rules` does.
pub fn may_end_appointments(tx: Tx) -> Bool { roles.with_rank(tx.role) is :secretary }

// The note is blank for anyone but its writer and the secretary. It never fails, since a refusal
// could give the note away too.
pub fn note_on(db: State, user: User, absence_id: Str) -> Note fails nothing {
  claim result.is_empty()
    or db.notes.get(absence_id)?.owner == user.id
    or user.role >= Role.secretary.rank()

  stored = db.notes.get(absence_id) else return ""
  reader = private_rows.read_as(if is_secretary(user) { stored.owner } else { user.id })
  stored.read(reader) else ""
}
