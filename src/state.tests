// These tests break each rule in `State.rules` on purpose. The mutations never do, so nothing else
// would notice if a rule were weakened or removed.
import time { Date }
import /share/days { in_march, march }
import /share/money { band, dollars }
import /share/policy { Place }

const secretary = "selam"

// Hana manages Export, and Dawit, who is about to be away, is her stand-in.
fn sample_state() -> State {
  var sample = State {}
  for id in ["selam", "hana", "dawit"] { sample.people.insert(id, Person { name: "Someone" }) }
  sample.departments.insert("export", "Export")
  sample.authorities.insert("hana", Authority { office: :manager, department_id: "export" })
  sample.appointments.insert("1", Appointment {
    holder_id: "hana",
    stand_in_id: "dawit",
    first: march(1),
    last: none,
  })

  sample.absences.insert("1", absence_of("dawit"))
  sample.notes.insert("1", Private("dawit", "Dentist"))
  sample.contracts.insert("1", contract_of("hana"))
  sample.history.insert("old", entry(secretary, :appointment, "1"))
  sample
}

fn entry(author_id: Str, topic: Topic, id: Str) -> Entry {
  Entry {
    at: Moment.epoch(),
    author_id,
    text: "Changed it",
    subject: Subject { topic, id },
    author_name: "Someone",
  }
}

fn absence_of(person_id: Str) -> Absence { Absence { person_id, period: in_march(3, 4) } }

fn contract_of(owner_id: Str) -> Contract {
  Contract { owner_id, title: "Hamburg", amount: dollars("100"), period: in_march(3, 4) }
}

fn rule_for(department_id: Text) -> Rule {
  Rule { band: band("1"), places: [Place { office: none, department_id }] }
}

fn tx_by(user_id: Str, now: Moment = Moment.epoch()) -> saved_state.Tx {
  role: Role = if user_id == secretary { :secretary } else { :member }
  saved_state.fake_tx(user_id, now, role.rank())
}

// Returns the name of the rule that refuses this edit, or none if they all allow it.
fn broken_rule(before: State, take tx: saved_state.Tx, make_edit: fn(edit State)) -> Text? {
  var after = copy before
  make_edit(edit after)
  saved_state.run_rules(before, after, edit tx)
  tx.broken_rule.map(broken => "{broken.text()}")
}

// The edit finds an entry in the history already for each row that it might change.
fn refusal(user_id: Str, make_edit: fn(edit State)) -> Text? {
  broken_rule(sample_state(), tx_by(user_id), db => {
    for topic in Topic.all {
      for id in ["hana", "dawit", "export", "1"] {
        db.history.insert("{topic.name} {id}", entry(user_id, topic, id))
      }
    }

    make_edit(edit db)
  })
}

fn refusal_on(today: Date, user_id: Str, make_edit: fn(edit State)) -> Text? {
  broken_rule(sample_state(), tx_by(user_id, now: today.start_of_day()), make_edit)
}

fn is_only_for_secretary(make_edit: fn(edit State)) -> Bool {
  refusal(secretary, make_edit) is none
    and refusal("hana", make_edit) is some(rule)
    and rule.contains("only the secretary")
}

// ## People

test "only the secretary changes people" {
  expect is_only_for_secretary(db => db.people.put("hana", Person { name: "The director" }))
  expect is_only_for_secretary(db => db.people.put("new", Person { name: "A friend" }))
}

// ## Names and titles

test "nobody is given a name that someone else has, though an old namesake keeps theirs" {
  (id, rule) = (each("hana", "new"), "nobody is given a name that someone else has")
  for (name, expected) in [
    ("Meron Abebe", none),
    ("Meron", some(rule)),
    (" MERON\u{200b}", some(rule)),
  ] {
    refused = refusal(secretary, db => {
      db.people.put("meron", Person { name: "Meron", has_left: each(false, true) })
      db.people.put(id, Person { name })
    })

    expect refused == expected
  }

  // Everyone in the sample is called Someone.
  leaving = refusal(secretary, db => {
    db.people.put("dawit", Person { name: "Someone", has_left: true })
    db.appointments.remove("1")
  })

  expect leaving is none
  expect refusal(secretary, db => db.people.put("hana", Person { name: "SOMEONE" })) == rule
  expect refusal(secretary, db => db.people.put("new", Person { name: "Someone" })) == rule
}

test "a new name or title is legible" {
  (name, rule) = (each("---", "Kebede\u{7}"), "a new name or title is legible")
  expect refusal(secretary, db => db.people.put("hana", Person { name })) == rule
  expect refusal(secretary, db => db.departments.put("export", name)) == rule
  retitled = Contract { ..contract_of("hana"), title: name }
  expect refusal(secretary, db => db.contracts.put("1", retitled)) == rule
}

// ## Authority

test "only the secretary changes who has authority" {
  promoted = Authority { office: :director, department_id: "export" }
  expect is_only_for_secretary(db => db.authorities.put("hana", promoted))
  expect is_only_for_secretary(db => db.departments.put("export", "Sales"))
  expect is_only_for_secretary(db => db.signing_rules.put("1", rule_for("export")))
  expect is_only_for_secretary(db => db.appointments.remove("1"))
}

// All the other entries stay, as does an old one about the same appointment.
fn needs_entry(key: Str, make_edit: fn(edit State)) -> Bool {
  unrecorded = refusal(secretary, db => {
    make_edit(edit db)
    db.history.remove(key)
  })

  refusal(secretary, make_edit) is none
    and unrecorded == "every change of authority goes in the history"
}

test "each change of authority needs a new entry that's about it" {
  promoted = Authority { office: :director, department_id: "export" }
  expect needs_entry("authority hana", db => db.authorities.put("hana", promoted))
  expect needs_entry("department export", db => db.departments.put("export", "Sales"))
  expect needs_entry("rule 1", db => db.signing_rules.put("1", rule_for("export")))
  expect needs_entry("appointment 1", db => db.appointments.remove("1"))
  expect needs_entry("person hana", db => db.people.put("hana", Person { name: "Hana" }))
}

test "nobody who has left can sign, as themselves or as a stand-in" {
  (id, gone) = (each("hana", "dawit"), Person { name: "Someone", has_left: true })
  expect refusal(secretary, db => db.people.put(id, gone)) == "nobody who has left can sign"
}

test "a stand-in's colleague has authority" {
  expect refusal(secretary, db => db.authorities.remove("hana"))
    == "a stand-in's colleague has authority"
}

test "a department that's in use exists" {
  rule = "a department that's in use exists"
  expect refusal(secretary, db => db.departments.remove("export")) == rule
  expect refusal(secretary, db => db.signing_rules.put("1", rule_for("nowhere"))) == rule
}

// ## Roles

// Returns the new account's id.
fn add_account(edit tx: saved_state.Tx, role: Role) -> Text {
  id = members.add_account(edit tx, "abebe@example.com", members.no_password(), database)
    .to_member().id
  members.set_role(edit tx, id, role.rank(), members.allowed_by_app(), database)
  id
}

// Returns the name of the rule that refuses to make a new member a secretary.
fn refusal_of_promotion(user_id: Str, topic: Topic) -> Text? {
  var tx = tx_by(user_id)
  id = add_account(edit tx, :secretary)
  broken_rule(sample_state(), tx, db => db.history.insert("new", entry(user_id, topic, id)))
}

test "only a secretary makes another, and it goes in the history" {
  expect refusal_of_promotion(secretary, :role) is none
  expect refusal_of_promotion("hana", :role) == "only the secretary changes roles"
  expect refusal_of_promotion(secretary, :person) == "every change of role goes in the history"
}

// Returns the name of the rule that refuses a change which leaves someone with this role.
fn refusal_of_move(role: Role, had_left: Bool, has_left: Bool) -> Text? {
  var before = sample_state(), tx = tx_by(secretary)
  id = add_account(edit tx, role)
  before.people.insert(id, Person { name: "Abebe", has_left: had_left })
  broken_rule(before, tx, db => {
    if has_left != had_left { db.people.put(id, Person { name: "Abebe", has_left }) }
    for topic in [Topic.role, Topic.person] {
      db.history.insert(topic.name, entry(secretary, topic, id))
    }
  })
}

test "nobody leaves or comes back as a secretary, or is made one in between" {
  (had_left, has_left) = each((false, true), (true, false), (true, true))
  expect refusal_of_move(:member, had_left, has_left) is none
  expect refusal_of_move(:secretary, had_left, has_left)
    == "nobody leaves or comes back as a secretary"
  expect refusal_of_move(:secretary, false, false) is none
}

// ## The history

test "an entry can't be put down to someone else, or to another time" {
  honest = entry(secretary, :rule, "1")
  forged = each(Entry { ..honest, author_id: "hana" }, Entry { ..honest, at: honest.at + 1s })
  expect refusal(secretary, db => db.history.put("new", forged))
    == "the history says who made each change, and when"
}

test "an entry has its author's name from before the change, even if that renames them" {
  author_name: Text? = each("Someone", "Meron", none)
  refused = refusal(secretary, db => {
    db.people.put(secretary, Person { name: "Meron" })
    db.history.put("new", Entry { ..entry(secretary, :person, secretary), author_name })
  })

  expect refused
    == if author_name == "Someone" {
      none
    } else {
      "an entry has the name that its author had just before"
    }
}

test "nobody edits the history" {
  expect refusal(secretary, db => db.history.put("old", entry(secretary, :rule, "1")))
    == "nobody edits the history"
  expect refusal(secretary, db => db.history.remove("old")) == "nobody edits the history"
}

// ## Absences and their notes

test "people change only their own absences, even if they're the secretary" {
  (other, rule) = (each("hana", secretary), "people change only their own absences")
  expect refusal(other, db => db.absences.put("2", absence_of(other))) is none
  expect refusal(other, db => db.absences.put("2", absence_of("dawit"))) == rule
  expect refusal(other, db => db.absences.put("1", absence_of(other))) == rule
  expect refusal(other, db => db.absences.remove("1")) == rule
}

test "a person's absences never overlap, though two people's may" {
  rule = "a person's absences never overlap"
  (clashing, apart) = (each(in_march(1, 3), in_march(4, 9), in_march(1, 9)), in_march(5, 9))
  adding = Absence { person_id: "dawit", period: clashing }
  expect refusal("dawit", db => db.absences.put("2", adding)) == rule
  expect refusal("dawit", db => db.absences.put("1", adding)) is none
  expect refusal("dawit", db => db.absences.put("2", Absence { ..adding, period: apart })) is none
  expect refusal("hana", db => db.absences.put("2", Absence { ..adding, person_id: "hana" }))
    is none
}

test "an absence only becomes past by being cut short" {
  // Dawit's absence "1" is 3–4 March.
  for (today, id, period, is_allowed) in [
    (4, "2", in_march(1, 2), false),
    (2, "2", in_march(1, 2), true),
    (4, "1", in_march(1, 2), false),
    (4, "1", in_march(3, 3), true),
    (5, "1", in_march(1, 2), true),
  ] {
    absence = Absence { person_id: "dawit", period }
    expect refusal_on(march(today), "dawit", db => db.absences.put(id, absence))
      == if is_allowed { none } else { "an absence only becomes past by being cut short" }
  }
}

test "people change only their own notes" {
  rule = "people change only their own notes"
  expect refusal("dawit", db => db.notes.remove("1")) is none
  expect refusal(secretary, db => db.notes.remove("1")) == rule
  expect refusal("hana", db => db.notes.put("2", Private("dawit", "Fishing"))) == rule
}

test "a note is on its writer's absence, and doesn't outlast it" {
  rule = "a note is on its writer's absence"
  expect refusal("dawit", db => db.absences.remove("1")) == rule
  expect refusal("hana", db => db.notes.put("2", Private("hana", "Fishing"))) == rule
  removed = refusal("dawit", db => {
    db.absences.remove("1")
    db.notes.remove("1")
  })

  expect removed is none
}

// ## Contracts

test "only its owner or a secretary changes or removes a contract" {
  renamed = Contract { ..contract_of("hana"), title: "Bremen" }
  (user_id, rule) =
    (each("hana", secretary, "dawit"), "only its owner or a secretary changes a contract")
  expected: Text? = if user_id == "dawit" { rule } else { none }
  expect refusal(user_id, db => db.contracts.put("1", renamed)) == expected
  expect refusal(user_id, db => db.contracts.remove("1")) == expected
}

test "a contract's owner is whoever added it, and not even a secretary changes that" {
  (user_id, rule) = (each("hana", secretary), "a contract's owner is whoever added it")
  expect refusal(user_id, db => db.contracts.put("2", contract_of(user_id))) is none
  expect refusal(user_id, db => db.contracts.put("2", contract_of("dawit"))) == rule
  expect refusal(user_id, db => db.contracts.put("1", contract_of(secretary))) == rule
}

test "a contract's last day isn't set to one that has passed, though it may stay one" {
  // It's 6 March, and Hana's contract "1" is for 3–4 March.
  for (id, period, is_allowed) in [
    ("2", in_march(1, 6), true),
    ("2", in_march(3, 4), false),
    ("1", in_march(1, 4), true),
    ("1", in_march(3, 5), false),
  ] {
    contract = Contract { ..contract_of("hana"), period }
    expect refusal_on(march(6), "hana", db => db.contracts.put(id, contract))
      == if is_allowed { none } else { "a contract's last day isn't set to one that has passed" }
  }
}
