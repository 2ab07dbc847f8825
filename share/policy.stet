// The signing rules, and the authority that they call for.
import json { Json }
import ./money { Band }

pub table Office | label: Str {
  director       | "Director"
  manager        | "Manager"
}

// What the secretary has given someone the right to sign as.
pub data Authority { office: Office, department_id: Text }

pub Authority is Json

// One of the signatures that a rule calls for. None means that any office, or any department, will
// do.
pub data Place { office: Office?, department_id: Text? = none }

pub const max_places = 3

pub type Places = List<Place>
  where 1 <= it.size <= max_places, "A rule calls for one to three people."

pub data Rule { band: Band, places: Places, different_departments: Bool = false }

pub fn Place.accepts(self, authority: Authority) -> Bool {
  claim result
    == not ((@office is some(office) and office != authority.office)
      or (@department_id is some(id) and id != authority.department_id))

  (@office is none or @office == authority.office)
    and (@department_id is none or @department_id == authority.department_id)
}
