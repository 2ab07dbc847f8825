// The contracts that are still to be signed.
import calls { Edit, Seen }
import fields
import time { Date }
import unicode
import server/backend { Now, Tx, User }
import /share/days { SigningDays }
import /share/money { Amount }
import ./access
import ./planning/company { Company }
import ./planning/deadlines { Standing, is_right }
import ./state { Contract, State }

pub type Title = state.Title
pub data Details { title: Title, amount: Amount, period: SigningDays }
pub data SavedContract { key id: Text, details: Details }
pub data ListedContract { saved: SavedContract, owner: Text, standing: Standing, may_change: Bool }

pub ListedContract is fields.Fields

export query list(user: User, db: State, now: Now) -> List<ListedContract> {
  claim succeeds and lists_rightly(result, db, db.company(), days.today_at(now))

  listed(db, user, db.company(), days.today_at(now))
}

// Whether it has every contract and no other, each as it's saved and where it really stands.
spec fn lists_rightly(all: [ListedContract], db: State, company: Company, today: Date) -> Bool {
  every id: Text {
    db.contracts.has(id) == any it in all { it.saved.id == id }
  }
    and every it in all {
      db.contracts.row(it.saved.id) is some(contract)
        and is_shown_as(it, contract)
        and is_right(it.standing, company, contract.terms(), today)
    }
}

// `company` may have an absence that isn't saved yet.
pub fn listed(db: State, user: User, company: Company, today: Date) -> List<ListedContract> {
  claim lists_rightly(result, db, company, today)

  rows = db.contracts.all().map(row => (Text(row.key()), row.value()))
  standings = deadlines.standings(company, rows.map(row => row.1.terms()), today)
  all = List.filled_by(rows.size, i => shown(db, user, rows[i].0, rows[i].1, standings[i]))
  all.sorted_by(it => {
    (rank(it.standing), it.saved.details.period.last, unicode.lower(it.saved.details.title))
  })
}

spec fn is_shown_as(it: ListedContract, contract: Contract) -> Bool {
  Details { title, amount, period } = it.saved.details
  title == contract.title and amount == contract.amount and period == contract.period
}

fn shown(db: State, user: User, id: Str, contract: Contract, standing: Standing) -> ListedContract {
  ListedContract {
    saved: SavedContract { id, details: details_of(contract) },
    owner: db.name_of(contract.owner_id),
    standing,
    may_change: access.may_change(user, contract),
  }
}

table rank(standing: Standing) -> Int {
  :stranded(_, _)   => 0
  :overdue          => 1
  :can_be_signed(_) => 2
}

fn details_of(contract: Contract) -> Details {
  Details { title: contract.title, amount: contract.amount, period: contract.period }
}

// allow(mass-assignment): An Amount and a Period are just what the person types.
export mutation add(edit db: State, edit tx: Tx, details: Details) {
  Details { title, amount, period } = details
  check_not_passed(period.last, tx.now)
  db.contracts.insert(tx.new_id(), Contract { owner_id: tx.user_id, title, amount, period })
}

// allow(mass-assignment): An Amount and a Period are just what the person types.
export mutation update(
  user: User,
  edit db: State,
  edit tx: Tx,
  id: Text,
  change: Edit<Details>,
) -> Details {
  saved = access.contract_to_change(db, user, id)
  details = change.over(details_of(saved))
  Details { title, amount, period } = details

  // An overdue contract can be corrected without being moved.
  if period.last != saved.period.last { check_not_passed(period.last, tx.now) }
  db.contracts.put(id, Contract { ..saved, title, amount, period })
  details
}

// allow(mass-assignment): What was seen is only compared.
export mutation remove(user: User, edit db: State, seen: Seen<SavedContract>) {
  id = seen.value.id
  saved = access.contract_to_change(db, user, id)
  seen.check_unchanged(SavedContract { id, details: details_of(saved) })
  db.contracts.remove(id)
}

fn check_not_passed(last: Date, now: Moment) {
  if last < days.today_at(now) { fail calls.invalid("The last day has already passed.") }
}
