// These tests break each rule in `State.rules` on purpose. The mutations never do, so nothing else
// would notice if a rule were weakened or removed.

const secretary = "selam"

fn sample_state() -> State {
  var sample = State {}
  for id in ["selam", "hana", "dawit"] { sample.names.insert(id, "Someone") }
  sample.departments.insert("export", "Export")
  sample
}

// Returns the name of the rule that refuses this edit, or none if they all allow it.
fn refusal(user_id: Str, make_edit: fn(edit State)) -> Text? {
  before = sample_state()
  role: Role = if user_id == secretary { :secretary } else { :member }
  var after = copy before, tx = saved_state.fake_tx(user_id, Moment.epoch(), role.rank())
  make_edit(edit after)
  saved_state.run_rules(before, after, edit tx)
  tx.broken_rule.map(broken => "{broken.text()}")
}

fn is_only_for_secretary(make_edit: fn(edit State)) -> Bool {
  refusal(secretary, make_edit) is none
    and refusal("hana", make_edit) is some(rule)
    and rule.contains("only the secretary")
}

test "only the secretary changes people" {
  expect is_only_for_secretary(db => db.names.put("hana", "The director"))
  expect is_only_for_secretary(db => db.names.put("new", "A friend"))
}

test "only the secretary changes who has authority" {
  expect is_only_for_secretary(db => db.departments.put("export", "Sales"))
}
