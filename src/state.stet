// What the server saves, and the rules that it follows. Rows are held in memory, and each change is
// synced to a log on disk before the reply is sent.
part state_rules, proofs/state

import server/members
import server/private_rows { Private }
import server/saved_state
import server/store
import /share/days { SigningDays }
import /share/money { Amount }
import /share/policy { Authority, Rule }
import ./names { is_legible }
import ./planning/company { Absence, Appointment, Company, Holder }
import ./planning/deadlines { Terms }
import ./roles { Role }

// A form shows the message that follows each `where`.
pub type Name = Text
  where not it.is_blank() and it.char_count() <= 100, "Enter a name of up to 100 characters."

pub type Note = Text where it.char_count() <= 200, "Keep the note to 200 characters."

pub type Title = Text
  where not it.is_blank() and it.char_count() <= 100, "Enter a title of up to 100 characters."

pub data Contract { owner_id: Text, title: Title, amount: Amount, period: SigningDays }

pub fn Contract.terms(self) -> Terms {
  claim result.cents == @amount.cents and result.period == @period

  Terms { cents: @amount.cents, period: @period }
}

pub data Person { name: Name, has_left: Bool = false }

// A `person` was renamed, left or came back.
pub type Topic = person | role | authority | department | rule | appointment

// What a change was made to.
pub data Subject { topic: Topic, id: Text }

// `subject` and `author_name` are none only in the entries from before each was saved.
pub data Entry {
  at: Moment,
  author_id: Text,
  text: Text,
  subject: Subject? = none,
  author_name: Text? = none,
}

pub data EntryIndexes { subject: store.Index<Text> }

pub EntryIndexes is store.Indexes<Text, Entry> {
  fn add_keys(edit self, _id: Text, entry: Entry) {
    if entry.subject is some(subject) { @subject.add(subject.id) }
  }
}

pub type History = store.Table<Text, Entry, store.InMemory, EntryIndexes>

pub data AbsenceIndexes { person: store.Index<Text> }

pub AbsenceIndexes is store.Indexes<Text, Absence> {
  fn add_keys(edit self, _id: Text, absence: Absence) { @person.add(absence.person_id) }
}

pub type State {
  pub people: store.Table<Text, Person> = store.Table(),          // by account id
  pub authorities: store.Table<Text, Authority> = store.Table(),  // by their holder's id
  pub departments: store.Table<Text, Name> = store.Table(),
  pub signing_rules: store.Table<Text, Rule> = store.Table(),
  pub appointments: store.Table<Text, Appointment> = store.Table(),
  pub history: History = store.Table(),
  pub contracts: store.Table<Text, Contract> = store.Table(),
  pub absences: store.Table<Text, Absence, store.InMemory, AbsenceIndexes> = store.Table(),

  // By absence id. Everyone may know when a colleague is away, but the reason may be their health.
  pub notes: store.Table<Text, Private<Note>> = store.Table(),
}

pub State is store.Tables

pub const database = saved_state.Database<State>.new()

// Users sign in with an email address that they've shown is theirs. Their session is in a cookie.
pub const store_options: saved_state.Options = saved_state.Options {
  members: members.Options {
    token_transport: :cookie,
    names: :confirmed_emails,
    // A secretary who leaves can then be removed by their successor.
    top_role: Role.secretary.rank(),
  },
}

pub State is saved_state.Stored {
  keeps_members = true
  keeps_jobs = true
  staff_role = Role.secretary.rank()

  // This runs after every change, whichever mutation made it. If a rule is broken, nothing is
  // saved. Each subject's rules are in state_rules.stet.
  fn rules(before: State, after: State, edit tx: saved_state.Tx) {
    // A new table won't compile until it's listed here, as a reminder to give it rules.
    State {
      people: _,
      authorities: _,
      departments: _,
      signing_rules: _,
      appointments: _,
      history: _,
      contracts: _,
      absences: _,
      notes: _,
    } = after

    check_people(before, after, edit tx)
    check_names(before, after, edit tx)
    check_authority(before, after, edit tx)
    check_roles(before, after, edit tx)
    check_history(before, after, edit tx)
    check_absences(before, after, edit tx)
    check_contracts(before, after, edit tx)

    // The invariants below hold at each start, and no change can then break them.
    if not tx.skips_proof {
      proved require if before.is_valid() { after.is_valid() }
    }
  }

  // These are true of all the saved rows, and are tested at a start too.
  fn invariants(before: State, after: State, edit checks: saved_state.Checks) {
    State { authorities, departments, appointments, absences, notes, .. } = after

    are_apart = absences.all_changes(before.absences, (id, _, saved) => {
      absence = saved else return true
      after.overlapping(id, absence) is none
    })

    kept_apart = checks.keeps_rule("a person's absences never overlap", are_apart)
    proved require kept_apart

    checks.guard_rule(
      "a note is on its writer's absence",
      notes.all_changes(before.notes, (id, _, _) => after.is_note_in_place(id))
        and absences.all_changes(before.absences, (id, _, _) => after.is_note_in_place(id)),
    )

    // These tables are small, so all of their rows are tested after each change.
    appointed = appointments.all().values()

    signer_ids = authorities.all().keys() + appointed.map(it => it.stand_in_id)
    checks.guard_rule("nobody who has left can sign", signer_ids.all(id => after.works_here(id)))
    checks.guard_rule(
      "a stand-in's colleague has authority",
      appointed.all(it => authorities.has(it.holder_id)),
    )
    checks.guard_rule(
      "a department that's in use exists",
      after.departments_in_use().all(id => departments.has(id)),
    )
  }
}

fn State.is_note_in_place(self, absence_id: Str) -> Bool {
  note = @notes.get(absence_id) else return true
  @absences.get(absence_id)?.person_id == note.owner
}

// Returns another of the same person's absences that shares a day with this one, whose id is `id`.
pub fn State.overlapping(self, id: Str, absence: Absence) -> Absence? {
  claim (result is none) == every other_id: Text {
    other_id == id or not (@absences.row(other_id) is some(other) and clash(absence, other))
  }

  for row in @absences.all_with_key(it => it.person, absence.person_id) {
    if row.key() != id and row.value().period.overlaps(absence.period) { return row.value() }
  }

  none
}

pub fn State.works_here(self, person_id: Str) -> Bool { @people.get(person_id)?.has_left == false }

// Whether anyone but the person with this id has the name, even if they've left or are only
// invited.
pub fn State.is_name_taken(self, person_id: Str, name: Str) -> Bool {
  claim result == any other_id: Text {
    other_id != person_id
      and @people.row(other_id) is some(other)
      and names.are_same(other.name, name)
  }

  @people.all().any(row => row.key() != person_id and names.are_same(row.value().name, name))
}

pub fn State.name_of(self, person_id: Str) -> Text {
  @people.get(person_id)?.name else "Someone who has left"
}

pub fn State.departments_in_use(self) -> List<Text> {
  claim every id: Text {
    if @uses_department(id) { result.has(id) }
  }

  places = @signing_rules.all().values().flat_map(rule => rule.places)
  @authorities.all().values().map(it => it.department_id)
    + places.filter_map(it => it.department_id)
}

// What the planner works from. The holders are in the order of their names, and so its groups are.
pub fn State.company(self) -> Company {
  claim result.rules == @signing_rules.entries().map(row => row.1)
  claim result.absences == @absences.entries().map(row => row.1)
  claim result.appointments == @appointments.entries().map(row => row.1)
  claim every it: Appointment {
    result.appointments.has(it) == any id: Text { @appointments.row(id) == it }
  }

  claim every holder: Holder {
    result.holders.has(holder) == (@authorities.row(holder.id) == holder.authority)
  }

  holders = @authorities.all().map(row => Holder { id: row.key(), authority: row.value() })
  Company {
    rules: @signing_rules.all().values(),
    holders: holders.sorted_by(holder => @name_of(holder.id)),
    absences: @absences.all().values(),
    appointments: @appointments.all().values(),
  }
}
