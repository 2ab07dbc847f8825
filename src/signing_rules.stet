// The signing rules, which everyone reads and the secretary keeps.
import calls { Edit, Seen }
import fields
import server/backend { Now, Staff, Tx, User }
import /share/days
import /share/money { Band }
import /share/policy { Rule }
import ./departments
import ./history
import ./planning/coverage
import ./planning/search
import ./state { State }

pub data SavedRule { key id: Text, rule: Rule }

// `can_be_met` and `gaps` are for a day when nobody is away.
pub data ListedRule { saved: SavedRule, signers: Text, can_be_met: Bool }
pub data RuleBook { rules: List<ListedRule>, gaps: List<Band> }

pub ListedRule is fields.Fields

export query list(_: User, db: State, now: Now) -> RuleBook {
  (company, today) = (db.company().with_nobody_away(), days.today_at(now))
  everyone = company.signers_on(today)
  var rules = db.signing_rules.all().map(row => ListedRule {
    saved: SavedRule { id: row.key(), rule: row.value() },
    signers: signers_label(db, row.value()),
    can_be_met: search.can_be_met(row.value(), everyone),
  })

  rules.sort_by(
    it => (it.saved.rule.band.low(), it.saved.rule.band.high(), it.saved.rule.places.size)
  )
  RuleBook { rules, gaps: coverage.gaps_on(company, today) }
}

// allow(mass-assignment): The secretary sets every part of a Rule.
export mutation add(_: Staff, edit db: State, edit tx: Tx, rule: Rule) {
  check_departments(db, rule)
  id = tx.new_id()
  db.signing_rules.insert(id, rule)
  history.record(edit db, edit tx, :rule, id, "Added the rule {quoted(db, rule)}")
}

// allow(mass-assignment): The secretary sets every part of a Rule.
export mutation update(
  _: Staff,
  edit db: State,
  edit tx: Tx,
  id: Text,
  change: Edit<Rule>,
) -> Rule {
  saved = db.signing_rules.get(id) else fail calls.not_found("That rule has been removed.")
  rule = change.over(saved)
  if rule.is_same_as(saved) { return saved }

  check_departments(db, rule)
  db.signing_rules.put(id, rule)
  text = "Changed the rule {quoted(db, saved)} to {quoted(db, rule)}"
  history.record(edit db, edit tx, :rule, id, text)
  rule
}

// allow(mass-assignment): What was seen is only compared.
export mutation remove(_: Staff, edit db: State, edit tx: Tx, seen: Seen<SavedRule>) {
  id = seen.value.id
  rule = db.signing_rules.get(id) else return
  seen.check_unchanged(SavedRule { id, rule })
  db.signing_rules.remove(id)
  history.record(edit db, edit tx, :rule, id, "Removed the rule {quoted(db, rule)}")
}

fn check_departments(db: State, rule: Rule) {
  for id in rule.places.filter_map(it => it.department_id) { departments.check_exists(db, id) }
}

pub fn signers_label(db: State, rule: Rule) -> Text {
  rule.signers_label(id => departments.name_of(db, id))
}

fn quoted(db: State, rule: Rule) -> Text { "“{rule.band.label()}: {signers_label(db, rule)}”" }
