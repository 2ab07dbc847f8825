// Who works here, and what authority each of them has.
import calls { Edit }
import fields
import unicode
import server/backend { Staff, Tx, User }
import /share/policy { Authority }
import ./departments
import ./history
import ./names
import ./stand_ins
import ./state { Person, State }

pub type Name = state.Name
pub data Details { name: Name, authority: Authority? }

// `office` and `department` are blank for someone who has no authority.
pub data Colleague {
  key id: Text,
  details: Details,
  office: Text,
  department: Text,
  has_left: Bool,
}

pub Colleague is fields.Fields

export query list(_: User, db: State) -> List<Colleague> {
  everyone = db.people.all().keys().map(id => colleague(db, id))
  everyone.sorted_by(it => (it.has_left, unicode.lower(it.details.name)))
}

fn colleague(db: State, id: Str) -> Colleague {
  authority = db.authorities.get(id)
  Colleague {
    id,
    office: authority?.office.label else "",
    department: authority.map(it => departments.name_of(db, it.department_id)) else "",
    details: Details { name: db.name_of(id), authority },
    has_left: not db.works_here(id),
  }
}

// Such as "Manager, Finance".
pub fn title_of(db: State, person_id: Str) -> Text {
  authority = db.authorities.get(person_id) else return "No authority of their own"
  "{authority.office.label}, {departments.name_of(db, authority.department_id)}"
}

// allow(mass-assignment): The secretary sets every part of an Authority.
export mutation update(
  _: Staff,
  edit db: State,
  edit tx: Tx,
  id: Text,
  change: Edit<Details>,
) -> Details {
  if not db.works_here(id) { fail calls.invalid("That person no longer works here.") }
  saved = colleague(db, id).details
  details = change.over(saved)

  // A secretary may be renaming themselves, and makes all of this change under their old name. So
  // the renaming is recorded before it's made, and any entries after it are signed again.
  is_renamed = details.name != saved.name
  if is_renamed {
    check_new_name(db, id, details.name)
    history.record(edit db, edit tx, :person, id, "Renamed {saved.name} to {details.name}")
    db.people.put(id, Person { name: details.name })
  }

  if details.authority != saved.authority {
    earlier = copy db.history
    match details.authority {
      some(authority) => give_authority(edit db, edit tx, id, authority)
      none => take_authority(edit db, edit tx, id)
    }

    if is_renamed and id == tx.user_id { history.sign_new_entries(edit db, earlier, saved.name) }
  }

  details
}

pub fn check_new_name(db: State, id: Str, name: Str) {
  names.check_legible(name, "name")
  if db.is_name_taken(id, name) {
    fail calls.invalid(
      "That name is taken. Add the grandfather's name to tell them apart.",
      field: "name",
    )
  }
}

fn give_authority(edit db: State, edit tx: Tx, id: Str, authority: Authority) {
  departments.check_exists(db, authority.department_id)
  db.authorities.put(id, authority)
  text = "Gave {db.name_of(id)} authority as {title_of(db, id)}"
  history.record(edit db, edit tx, :authority, id, text)
}

// Their stand-ins go too, or they'd come back unnoticed with any later authority.
fn take_authority(edit db: State, edit tx: Tx, id: Str) {
  if not db.authorities.has(id) { return }
  text = "Took away {db.name_of(id)}'s authority as {title_of(db, id)}"
  history.record(edit db, edit tx, :authority, id, text)
  db.authorities.remove(id)
  stand_ins.end_each(edit db, edit tx, appointment => appointment.holder_id == id)
}

// For someone who is leaving.
pub fn stop_signing(edit db: State, edit tx: Tx, id: Str) {
  take_authority(edit db, edit tx, id)
  stand_ins.end_each(edit db, edit tx, appointment => appointment.stand_in_id == id)
}
