// The rules that every change has to pass, by subject. These are about what may change, and who may
// change it. What has to be true of all the saved rows is in `State.invariants`.
part of state

fn is_by_secretary(tx: saved_state.Tx) -> Bool { tx.role >= Role.secretary.rank() }

// ## The arriving secretary
//
// A secretary from the server's settings adds themselves to the people, in a change of their own.
// They had no name before it, nobody typed the one that they get, and a proof doesn't know their
// role. These two are how the rules allow for that.

// Whether the change does nothing to the people but add its own author.
fn is_just_arriving(before: State, after: State, tx: saved_state.Tx) -> Bool {
  after.people.all_changes(before.people, (id, was, _) => id == tx.user_id and was is none)
}

// The name that its author had just before the change, or else the one that they arrive with.
fn name_of_author(before: State, after: State, tx: saved_state.Tx) -> Text {
  if before.people.has(tx.user_id) { before.name_of(tx.user_id) } else { after.name_of(tx.user_id) }
}

// ## People

fn check_people(before: State, after: State, edit tx: saved_state.Tx) {
  may_change = is_by_secretary(tx) or is_just_arriving(before, after, tx)
  kept_people = tx.keeps_rule("only the secretary changes people", may_change)
  proved require kept_people
}

// ## Names and titles

// These aren't invariants, since data from an earlier release may have two people of one name, or
// any name or title at all.
fn check_names(before: State, after: State, edit tx: saved_state.Tx) {
  State { people, departments, contracts, .. } = after

  are_names_free = people.all_changes(before.people, (id, was, now) => {
    person = now else return true
    was?.name == person.name or not after.is_name_taken(id, person.name)
  })

  kept_names = tx.keeps_rule("nobody is given a name that someone else has", are_names_free)
  proved require kept_names

  are_legible = (is_just_arriving(before, after, tx)
      or people.all_new_values(before.people, it => it.name, it => is_legible(it)))
    and departments.all_new_values(before.departments, it => it, it => is_legible(it))
    and contracts.all_new_values(before.contracts, it => it.title, it => is_legible(it))
  kept_legible = tx.keeps_rule("a new name or title is legible", are_legible)
  proved require kept_legible
}

// ## Authority

fn check_authority(before: State, after: State, edit tx: saved_state.Tx) {
  State { authorities, departments, signing_rules, appointments, .. } = after

  is_unchanged = authorities.all_changes(before.authorities, (_, _, _) => false)
    and departments.all_changes(before.departments, (_, _, _) => false)
    and signing_rules.all_changes(before.signing_rules, (_, _, _) => false)
    and appointments.all_changes(before.appointments, (_, _, _) => false)
  kept_authority = tx.keeps_rule(
    "only the secretary changes who has authority",
    is_by_secretary(tx) or is_unchanged,
  )
  proved require kept_authority

  kept_record =
    tx.keeps_rule("every change of authority goes in the history", is_all_recorded(before, after))
  proved require kept_record
}

// Whether each row that changed has a new entry of its own. Being invited gives no authority, and
// so needs none.
inline fn is_all_recorded(before: State, after: State) -> Bool {
  after.authorities.all_changes(before.authorities, (id, _, _) => {
    has_new_entry(before, after, :authority, id)
  })
    and after.departments.all_changes(before.departments, (id, _, _) => {
      has_new_entry(before, after, :department, id)
    })
    and after.signing_rules.all_changes(before.signing_rules, (id, _, _) => {
      has_new_entry(before, after, :rule, id)
    })
    and after.appointments.all_changes(before.appointments, (id, _, _) => {
      has_new_entry(before, after, :appointment, id)
    })
    and after.people.all_changes(before.people, (id, was, now) => {
      was is none or now is none or has_new_entry(before, after, :person, id)
    })
}

// ## Roles

// These are only guarded, since a proof can't tell that a change begins with no new roles.
fn check_roles(before: State, after: State, edit tx: saved_state.Tx) {
  given_roles = tx.members.new_roles().map(it => it.id)
  tx.guard_rule("only the secretary changes roles", is_by_secretary(tx) or given_roles.is_empty())

  // The first secretary is there before the history begins.
  tx.guard_rule(
    "every change of role goes in the history",
    before.people.size() == 0 or given_roles.all(id => has_new_entry(before, after, :role, id)),
  )

  // This isn't an invariant, since data from an earlier release may have a secretary who has left.
  move_as_members = after.people.all_changes(before.people, (id, was, now) => {
    (was?.has_left != true and now?.has_left != true) or not holds_secretary_role(tx, id)
  })

  none_given_to_leavers = given_roles.all(
    id => after.people.get(id)?.has_left != true or not holds_secretary_role(tx, id)
  )
  tx.guard_rule(
    "nobody leaves or comes back as a secretary",
    move_as_members and none_given_to_leavers,
  )
}

fn holds_secretary_role(tx: saved_state.Tx, id: Str) -> Bool {
  tx.members.get(id) is some(member) and member.role >= Role.secretary.rank()
}

// ## The history

fn check_history(before: State, after: State, edit tx: saved_state.Tx) {
  State { history, .. } = after

  is_signed = history.all_new_values(
    before.history,
    it => (it.author_id, it.at),
    ((id, at)) => id == tx.user_id and at == tx.now,
  )
  kept_author = tx.keeps_rule("the history says who made each change, and when", is_signed)
  proved require kept_author

  author_name = name_of_author(before, after, tx)
  is_named =
    history.all_new_values(before.history, it => it.author_name, name => name == author_name)
  kept_name = tx.keeps_rule("an entry has the name that its author had just before", is_named)
  proved require kept_name

  kept_history =
    tx.keeps_rule("nobody edits the history", history.all_old_rows(before.history, _ => false))
  proved require kept_history
}

fn has_new_entry(before: State, after: State, topic: Topic, id: Text) -> Bool {
  claim result == is_recorded(before.history, after.history, topic, id)

  after.history.all_with_key(it => it.subject, id).keys().any(key => {
    not before.history.has(key) and after.history.get(key)?.subject == Subject { topic, id }
  })
}

// ## Absences and their notes

fn check_absences(before: State, after: State, edit tx: saved_state.Tx) {
  State { absences, notes, .. } = after

  only_own_absences = absences.all_old_rows(before.absences, it => it.person_id == tx.user_id)
    and absences.all_new_values(before.absences, it => it.person_id, id => id == tx.user_id)
  kept_absences = tx.keeps_rule("people change only their own absences", only_own_absences)
  proved require kept_absences

  today = days.today_at(tx.now)
  none_put_in_past = absences.all_changes(before.absences, (_, was, now) => {
    period = now?.period else return true
    period.last >= today
      or (was is some(saved) and (saved.period.last < today or saved.period.has(period.last)))
  })

  kept_ahead = tx.keeps_rule("an absence only becomes past by being cut short", none_put_in_past)
  proved require kept_ahead

  // Its proof rests on the invariant that a note is on its writer's absence.
  only_own_notes = notes.all_old_rows(before.notes, note => note.owner == tx.user_id)
    and notes.all_new_values(before.notes, note => note.owner, id => id == tx.user_id)
  tx.guard_rule("people change only their own notes", only_own_notes)
  if not tx.skips_proof {
    proved require if before.is_valid() { only_own_notes }
  }
}

// ## Contracts

fn check_contracts(before: State, after: State, edit tx: saved_state.Tx) {
  State { contracts, .. } = after

  only_own_contracts = contracts.all_old_rows(before.contracts, it => it.owner_id == tx.user_id)
  kept_contracts = tx.keeps_rule(
    "only its owner or a secretary changes a contract",
    is_by_secretary(tx) or only_own_contracts,
  )
  proved require kept_contracts

  have_same_owners = contracts.all_changes(before.contracts, (_, was, now) => {
    contract = now else return true
    contract.owner_id == (was?.owner_id else tx.user_id)
  })

  kept_owners = tx.keeps_rule("a contract's owner is whoever added it", have_same_owners)
  proved require kept_owners

  today = days.today_at(tx.now)
  none_set_to_past =
    contracts.all_new_values(before.contracts, it => it.period.last, last => last >= today)
  kept_last_days =
    tx.keeps_rule("a contract's last day isn't set to one that has passed", none_set_to_past)
  proved require kept_last_days
}
