// What the proofs of the rules know about the saved rows.
part of state

// ## The invariants

// What the invariants test, said of all the rows.
spec fn State.is_valid(self) -> Bool {
  @has_no_overlap()
    and @has_no_stray_note()
    and @has_no_leaver_signing()
    and @has_every_colleague()
    and @has_every_department()
}

spec fn State.has_no_leaver_signing(self) -> Bool {
  every id: Text {
    (@authorities.row(id) is none or @people.row(id)?.has_left == false)
      and if @appointments.row(id) is some(it) { @people.row(it.stand_in_id)?.has_left == false }
  }
}

spec fn State.has_every_colleague(self) -> Bool {
  every id: Text {
    if @appointments.row(id) is some(it) { @authorities.row(it.holder_id) is not none }
  }
}

spec fn State.has_every_department(self) -> Bool {
  every id: Text {
    if @uses_department(id) { @departments.row(id) is not none }
  }
}

pub spec fn State.uses_department(self, department_id: Text) -> Bool {
  any id: Text {
    @authorities.row(id)?.department_id == department_id
      or (@signing_rules.row(id) is some(rule)
        and rule.places.any(it => it.department_id == department_id))
  }
}

spec fn State.has_no_stray_note(self) -> Bool {
  every id: Text {
    if @notes.row(id) is some(note) { @absences.row(id)?.person_id == note.owner }
  }
}

spec fn State.has_no_overlap(self) -> Bool {
  every id: Text {
    every other_id: Text {
      if id != other_id
          and @absences.row(id) is some(absence)
          and @absences.row(other_id) is some(other) {
        not clash(absence, other)
      }
    }
  }
}

spec fn clash(a: Absence, b: Absence) -> Bool {
  a.person_id == b.person_id and a.period.overlaps(b.period)
}

pub proof fn new_state_is_valid() { claim State {}.is_valid() }

// ## The history

pub spec fn is_recorded(before: History, after: History, topic: Topic, id: Text) -> Bool {
  opaque
  any key: Text {
    before.row(key) is none and after.row(key)?.subject == Subject { topic, id }
  }
}

pub spec fn is_extended(before: History, after: History) -> Bool {
  opaque
  every key: Text { before.row(key) is none or after.row(key) == before.row(key) }
}

// These two carry an entry across the others that the same change adds.
proof fn stays_recorded(first: History, second: History, third: History, topic: Topic, id: Text) {
  about is_recorded(first, second, topic, id), is_extended(second, third)

  require is_recorded(first, second, topic, id) and is_extended(second, third)

  claim is_recorded(first, third, topic, id)
}

proof fn is_recorded_since(
  first: History,
  second: History,
  third: History,
  topic: Topic,
  id: Text,
) {
  about is_extended(first, second), is_recorded(second, third, topic, id)

  require is_extended(first, second) and is_recorded(second, third, topic, id)

  claim is_recorded(first, third, topic, id)
}
