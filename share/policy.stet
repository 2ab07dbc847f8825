// The signing rules, and the authority that they call for.
import json { Json }
import ./money { Band }

pub table Office | label: Str {
  director       | "Director"
  manager        | "Manager"
}

// What the secretary has given someone the right to sign as.
pub data Authority { office: Office, department_id: Text }

pub Authority is Json

// One of the signatures that a rule calls for. None means that any office, or any department, will
// do.
pub data Place { office: Office?, department_id: Text? = none }

pub const max_places = 3

pub type Places = List<Place>
  where 1 <= it.size <= max_places, "A rule calls for one to three people."

pub data Rule { band: Band, places: Places, different_departments: Bool = false }

pub Place is Json
pub Rule is Json

pub fn Place.accepts(self, authority: Authority) -> Bool {
  claim result
    == not ((@office is some(office) and office != authority.office)
      or (@department_id is some(id) and id != authority.department_id))

  (@office is none or @office == authority.office)
    and (@department_id is none or @department_id == authority.department_id)
}

// Two rules can differ in ways that their words don't show, and that make no difference to who can
// sign.
pub fn Rule.is_same_as(self, other: Rule) -> Bool {
  @band == other.band
    and @tally() == other.tally()
    and (@places.size == 1 or @different_departments == other.different_departments)
}

// How many there are of each kind of place, in the order that the kinds first come.
fn Rule.tally(self) -> List<(Place, Int)> {
  var counts = List<(Place, Int)>()
  for place in Set.of(@places) { counts.push((place, @places.count(other => other == place))) }
  counts
}

// Such as "One director and two managers from Finance".
pub fn Rule.signers_label(self, department_name: fn(Str) -> Text) -> Text {
  var parts = List<Text>()
  for (place, count) in @tally() {
    origin = place.department_id.map(id => " from {department_name(id)}") else ""
    parts.push("{number_word(count)} {office_noun(place.office, is_plural: count > 1)}{origin}")
  }

  last = parts.pop() else panic("a rule has a place")
  var label = if parts.is_empty() { last } else { "{parts.join(", ")} and {last}" }
  if @different_departments and @places.size > 1 {
    label.add(
      if parts.is_empty() {
        " from different departments"
      } else {
        ", each from a different department"
      }
    )
  }

  "{label[..1].upper_ascii()}{label[1..]}"
}

table number_word(count: Int) -> Str {
  1    => "one"
  2    => "two"
  else => "three"
}

table office_noun(office: Office?, is_plural: Bool) -> Str {
  some(:director) | false => "director"
  some(:director) | true  => "directors"
  some(:manager)  | false => "manager"
  some(:manager)  | true  => "managers"
  none            | false => "director or manager"
  none            | true  => "directors or managers"
}
