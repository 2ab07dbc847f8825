// What the server saves, and the rules that it follows. Rows are held in memory, and each change is
// synced to a log on disk before the reply is sent.
part proofs/state

import server/members
import server/private_rows { Private }
import server/saved_state
import server/store
import /share/days { SigningDays }
import /share/money { Amount }
import /share/policy { Authority, Rule }
import ./names { is_legible }
import ./planning/company { Absence, Appointment, Company, Holder }
import ./planning/deadlines { Terms }
import ./roles { Role }

// A form shows the message that follows each `where`.
pub type Name = Text
  where not it.is_blank() and it.char_count() <= 100, "Enter a name of up to 100 characters."

pub type Note = Text where it.char_count() <= 200, "Keep the note to 200 characters."

pub type Title = Text
  where not it.is_blank() and it.char_count() <= 100, "Enter a title of up to 100 characters."

pub data Contract { owner_id: Text, title: Title, amount: Amount, period: SigningDays }

pub fn Contract.terms(self) -> Terms {
  claim result.cents == @amount.cents and result.period == @period

  Terms { cents: @amount.cents, period: @period }
}

pub data Person { name: Name, has_left: Bool = false }

// A `person` was renamed, left or came back.
pub type Topic = person | role | authority | department | rule | appointment

// What a change was made to.
pub data Subject { topic: Topic, id: Text }

// `subject` and `author_name` are none only in the entries from before each was saved.
pub data Entry {
  at: Moment,
  author_id: Text,
  text: Text,
  subject: Subject? = none,
  author_name: Text? = none,
}

pub data EntryIndexes { subject: store.Index<Text> }

pub EntryIndexes is store.Indexes<Text, Entry> {
  fn add_keys(edit self, _id: Text, entry: Entry) {
    if entry.subject is some(subject) { @subject.add(subject.id) }
  }
}

pub type History = store.Table<Text, Entry, store.InMemory, EntryIndexes>

pub data AbsenceIndexes { person: store.Index<Text> }

pub AbsenceIndexes is store.Indexes<Text, Absence> {
  fn add_keys(edit self, _id: Text, absence: Absence) { @person.add(absence.person_id) }
}

pub type State {
  pub people: store.Table<Text, Person> = store.Table(),          // by account id
  pub authorities: store.Table<Text, Authority> = store.Table(),  // by their holder's id
  pub departments: store.Table<Text, Name> = store.Table(),
  pub signing_rules: store.Table<Text, Rule> = store.Table(),
  pub appointments: store.Table<Text, Appointment> = store.Table(),
  pub history: History = store.Table(),
  pub contracts: store.Table<Text, Contract> = store.Table(),
  pub absences: store.Table<Text, Absence, store.InMemory, AbsenceIndexes> = store.Table(),

  // By absence id. Everyone may know when a colleague is away, but the reason may be their health.
  pub notes: store.Table<Text, Private<Note>> = store.Table(),
}

pub State is store.Tables

pub const database = saved_state.Database<State>.new()

// Users sign in with an email address that they've shown is theirs. Their session is in a cookie.
pub const store_options: saved_state.Options = saved_state.Options {
  members: members.Options {
    token_transport: :cookie,
    names: :confirmed_emails,
    // A secretary who leaves can then be removed by their successor.
    top_role: Role.secretary.rank(),
  },
}

pub State is saved_state.Stored {
  keeps_members = true
  keeps_jobs = true
  staff_role = Role.secretary.rank()

  // This runs after every change, whichever mutation made it. If a rule is broken, nothing is
  // saved.
  fn rules(before: State, after: State, edit tx: saved_state.Tx) {
    State {
      people,
      authorities,
      departments,
      signing_rules,
      appointments,
      history,
      contracts,
      absences,
      notes,
    } = after

    is_secretary = tx.role >= Role.secretary.rank()

    // A secretary who comes from the server's settings names themselves, in a change whose role a
    // proof doesn't know.
    is_just_arriving =
      people.all_changes(before.people, (id, was, _) => id == tx.user_id and was is none)
    kept_people =
      tx.keeps_rule("only the secretary changes people", is_secretary or is_just_arriving)
    proved require kept_people

    // This isn't an invariant, since two people may share a name in data from an earlier release.
    are_names_free = people.all_changes(before.people, (id, was, now) => {
      person = now else return true
      was?.name == person.name or not after.is_name_taken(id, person.name)
    })

    kept_names = tx.keeps_rule("nobody is given a name that someone else has", are_names_free)
    proved require kept_names

    // Nor is this, since such data may have any name or title. Nobody types the name of a secretary
    // who is just arriving.
    are_legible = (is_just_arriving
        or people.all_new_values(before.people, it => it.name, it => is_legible(it)))
      and departments.all_new_values(before.departments, it => it, it => is_legible(it))
      and contracts.all_new_values(before.contracts, it => it.title, it => is_legible(it))
    kept_legible = tx.keeps_rule("a new name or title is legible", are_legible)
    proved require kept_legible

    is_authority_unchanged = authorities.all_changes(before.authorities, (_, _, _) => false)
      and departments.all_changes(before.departments, (_, _, _) => false)
      and signing_rules.all_changes(before.signing_rules, (_, _, _) => false)
      and appointments.all_changes(before.appointments, (_, _, _) => false)
    kept_authority = tx.keeps_rule(
      "only the secretary changes who has authority",
      is_secretary or is_authority_unchanged,
    )
    proved require kept_authority

    kept_record =
      tx.keeps_rule("every change of authority goes in the history", is_all_recorded(before, after))
    proved require kept_record

    // These two are only guarded, since a proof can't tell that a change begins with no new roles.
    // The first secretary is there before the history begins.
    given_roles = tx.members.new_roles().map(it => it.id)
    tx.guard_rule("only the secretary changes roles", is_secretary or given_roles.is_empty())
    tx.guard_rule(
      "every change of role goes in the history",
      before.people.size() == 0 or given_roles.all(id => has_new_entry(before, after, :role, id)),
    )

    // This isn't an invariant, since data from an earlier release may have such a secretary.
    move_as_members = people.all_changes(before.people, (id, was, now) => {
      (was?.has_left != true and now?.has_left != true) or not holds_secretary_role(tx, id)
    })

    tx.guard_rule(
      "nobody leaves or comes back as a secretary",
      move_as_members
        and given_roles.all(
          id => people.get(id)?.has_left != true or not holds_secretary_role(tx, id)
        ),
    )

    is_signed = history.all_new_values(
      before.history,
      it => (it.author_id, it.at),
      ((id, at)) => id == tx.user_id and at == tx.now,
    )
    kept_author = tx.keeps_rule("the history says who made each change, and when", is_signed)
    proved require kept_author

    // A secretary who comes from the server's settings had no name before the change.
    author_name = if before.people.has(tx.user_id) {
      before.name_of(tx.user_id)
    } else {
      after.name_of(tx.user_id)
    }

    is_named =
      history.all_new_values(before.history, it => it.author_name, name => name == author_name)
    kept_name = tx.keeps_rule("an entry has the name that its author had just before", is_named)
    proved require kept_name

    kept_history =
      tx.keeps_rule("nobody edits the history", history.all_old_rows(before.history, _ => false))
    proved require kept_history

    only_own_absences = absences.all_old_rows(before.absences, it => it.person_id == tx.user_id)
      and absences.all_new_values(before.absences, it => it.person_id, id => id == tx.user_id)
    kept_absences = tx.keeps_rule("people change only their own absences", only_own_absences)
    proved require kept_absences

    today = days.today_at(tx.now)
    none_put_in_past = absences.all_changes(before.absences, (_, was, now) => {
      period = now?.period else return true
      period.last >= today
        or (was is some(saved) and (saved.period.last < today or saved.period.has(period.last)))
    })

    kept_ahead = tx.keeps_rule("an absence only becomes past by being cut short", none_put_in_past)
    proved require kept_ahead

    only_own_contracts = contracts.all_old_rows(before.contracts, it => it.owner_id == tx.user_id)
    kept_contracts = tx.keeps_rule(
      "only its owner or a secretary changes a contract",
      is_secretary or only_own_contracts,
    )
    proved require kept_contracts

    have_same_owners = contracts.all_changes(before.contracts, (_, was, now) => {
      contract = now else return true
      contract.owner_id == (was?.owner_id else tx.user_id)
    })

    kept_owners = tx.keeps_rule("a contract's owner is whoever added it", have_same_owners)
    proved require kept_owners

    none_set_to_past =
      contracts.all_new_values(before.contracts, it => it.period.last, last => last >= today)
    kept_last_days =
      tx.keeps_rule("a contract's last day isn't set to one that has passed", none_set_to_past)
    proved require kept_last_days

    only_own_notes = notes.all_old_rows(before.notes, note => note.owner == tx.user_id)
      and notes.all_new_values(before.notes, note => note.owner, id => id == tx.user_id)
    tx.guard_rule("people change only their own notes", only_own_notes)

    // The invariants below hold at each start, and no change can then break them or the rule above.
    if not tx.skips_proof {
      proved require if before.is_valid() { after.is_valid() }
      proved require if before.is_valid() { only_own_notes }
    }
  }

  fn invariants(before: State, after: State, edit checks: saved_state.Checks) {
    State { authorities, departments, appointments, absences, notes, .. } = after

    are_apart = absences.all_changes(before.absences, (id, _, saved) => {
      absence = saved else return true
      after.overlapping(id, absence) is none
    })

    kept_apart = checks.keeps_rule("a person's absences never overlap", are_apart)
    proved require kept_apart

    checks.guard_rule(
      "a note is on its writer's absence",
      notes.all_changes(before.notes, (id, _, _) => after.is_note_in_place(id))
        and absences.all_changes(before.absences, (id, _, _) => after.is_note_in_place(id)),
    )

    // These tables are small, so all of their rows are tested after each change.
    appointed = appointments.all().values()

    signer_ids = authorities.all().keys() + appointed.map(it => it.stand_in_id)
    checks.guard_rule("nobody who has left can sign", signer_ids.all(id => after.works_here(id)))
    checks.guard_rule(
      "a stand-in's colleague has authority",
      appointed.all(it => authorities.has(it.holder_id)),
    )
    checks.guard_rule(
      "a department that's in use exists",
      after.departments_in_use().all(id => departments.has(id)),
    )
  }
}

fn holds_secretary_role(tx: saved_state.Tx, id: Str) -> Bool {
  tx.members.get(id) is some(member) and member.role >= Role.secretary.rank()
}

pub spec fn is_recorded(before: History, after: History, topic: Topic, id: Text) -> Bool {
  opaque
  any key: Text {
    before.row(key) is none and after.row(key)?.subject == Subject { topic, id }
  }
}

// Whether each row that changed has a new entry of its own. Being invited gives no authority, and
// so needs none.
inline fn is_all_recorded(before: State, after: State) -> Bool {
  after.authorities.all_changes(before.authorities, (id, _, _) => {
    has_new_entry(before, after, :authority, id)
  })
    and after.departments.all_changes(before.departments, (id, _, _) => {
      has_new_entry(before, after, :department, id)
    })
    and after.signing_rules.all_changes(before.signing_rules, (id, _, _) => {
      has_new_entry(before, after, :rule, id)
    })
    and after.appointments.all_changes(before.appointments, (id, _, _) => {
      has_new_entry(before, after, :appointment, id)
    })
    and after.people.all_changes(before.people, (id, was, now) => {
      was is none or now is none or has_new_entry(before, after, :person, id)
    })
}

fn has_new_entry(before: State, after: State, topic: Topic, id: Text) -> Bool {
  claim result == is_recorded(before.history, after.history, topic, id)

  after.history.all_with_key(it => it.subject, id).keys().any(key => {
    not before.history.has(key) and after.history.get(key)?.subject == Subject { topic, id }
  })
}

fn State.is_note_in_place(self, absence_id: Str) -> Bool {
  note = @notes.get(absence_id) else return true
  @absences.get(absence_id)?.person_id == note.owner
}

// Returns another of the same person's absences that shares a day with this one, whose id is `id`.
pub fn State.overlapping(self, id: Str, absence: Absence) -> Absence? {
  claim (result is none) == every other_id: Text {
    other_id == id or not (@absences.row(other_id) is some(other) and clash(absence, other))
  }

  for row in @absences.all_with_key(it => it.person, absence.person_id) {
    if row.key() != id and row.value().period.overlaps(absence.period) { return row.value() }
  }

  none
}

pub fn State.works_here(self, person_id: Str) -> Bool { @people.get(person_id)?.has_left == false }

// Whether anyone but the person with this id has the name, even if they've left or are only
// invited.
pub fn State.is_name_taken(self, person_id: Str, name: Str) -> Bool {
  claim result == any other_id: Text {
    other_id != person_id
      and @people.row(other_id) is some(other)
      and names.are_same(other.name, name)
  }

  @people.all().any(row => row.key() != person_id and names.are_same(row.value().name, name))
}

pub fn State.name_of(self, person_id: Str) -> Text {
  @people.get(person_id)?.name else "Someone who has left"
}

pub fn State.departments_in_use(self) -> List<Text> {
  claim every id: Text {
    if @uses_department(id) { result.has(id) }
  }

  places = @signing_rules.all().values().flat_map(rule => rule.places)
  @authorities.all().values().map(it => it.department_id)
    + places.filter_map(it => it.department_id)
}

// What the planner works from. The holders are in the order of their names, and so its groups are.
pub fn State.company(self) -> Company {
  claim result.rules == @signing_rules.entries().map(row => row.1)
  claim result.absences == @absences.entries().map(row => row.1)
  claim result.appointments == @appointments.entries().map(row => row.1)
  claim every it: Appointment {
    result.appointments.has(it) == any id: Text { @appointments.row(id) == it }
  }

  claim every holder: Holder {
    result.holders.has(holder) == (@authorities.row(holder.id) == holder.authority)
  }

  holders = @authorities.all().map(row => Holder { id: row.key(), authority: row.value() })
  Company {
    rules: @signing_rules.all().values(),
    holders: holders.sorted_by(holder => @name_of(holder.id)),
    absences: @absences.all().values(),
    appointments: @appointments.all().values(),
  }
}
