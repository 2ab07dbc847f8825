// The company's departments. They have ids, so that a rule about "different departments" never
// depends on how a name was spelled.
import calls { Edit, Seen }
import unicode
import server/backend { Staff, Tx, User }
import ./history
import ./names
import ./state { State }

pub type Name = state.Name
pub data Department { key id: Text, name: Name }

const removed = "That department has been removed."

export query list(_: User, db: State) -> List<Department> {
  departments = db.departments.all().map(row => Department { id: row.key(), name: row.value() })
  departments.sorted_by(department => unicode.lower(department.name))
}

export mutation add(_: Staff, edit db: State, edit tx: Tx, name: Name) -> Text {
  id = tx.new_id()
  names.check_legible(name, "name")
  check_name_is_free(db, id, name)
  db.departments.insert(id, name)
  history.record(edit db, edit tx, :department, id, "Added the department {name}")
  id
}

export mutation rename(_: Staff, edit db: State, edit tx: Tx, id: Text, name: Edit<Name>) -> Name {
  saved = db.departments.get(id) else fail calls.not_found(removed)
  new_name = name.over(saved)
  if new_name != saved {
    names.check_legible(new_name, "name")
    check_name_is_free(db, id, new_name)
    db.departments.put(id, new_name)
    history.record(
      edit db,
      edit tx,
      :department,
      id,
      "Renamed the department {saved} to {new_name}",
    )
  }

  new_name
}

export mutation remove(_: Staff, edit db: State, edit tx: Tx, seen: Seen<Department>) {
  id = seen.value.id
  name = db.departments.get(id) else return
  seen.check_unchanged(Department { id, name })
  if db.departments_in_use().has(id) {
    fail calls.invalid("{name} can't be removed while someone signs for it or a rule names it.")
  }

  db.departments.remove(id)
  history.record(edit db, edit tx, :department, id, "Removed the department {name}")
}

fn check_name_is_free(db: State, id: Str, name: Str) {
  for row in db.departments.all() {
    if row.key() != id and names.are_same(row.value(), name) {
      fail calls.invalid("There's already a department with that name.", field: "name")
    }
  }
}

pub fn name_of(db: State, id: Str) -> Text {
  db.departments.get(id) else panic("a department that's in use exists")
}

pub fn check_exists(db: State, id: Str) {
  if not db.departments.has(id) { fail calls.invalid(removed) }
}
