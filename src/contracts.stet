// The contracts that are still to be signed.
import calls { Edit, Seen }
import fields
import time { Date }
import unicode
import server/backend { Now, Tx, User }
import /share/days { SigningDays }
import /share/money { Amount }
import ./access
import ./aftermath { Aftermath }
import ./names
import ./planning/company { Company }
import ./planning/deadlines { Standing, is_right, strands }
import ./roles { Role }
import ./state { Contract, State }

pub type Title = state.Title
pub data Details { title: Title, amount: Amount, period: SigningDays }
pub data SavedContract { key id: Text, details: Details }
pub data ListedContract { saved: SavedContract, owner: Text, standing: Standing, may_change: Bool }

pub ListedContract is fields.Fields

// A saved contract, after its id.
pub type Row = (Text, Contract)

export query list(user: User, db: State, now: Now) -> List<ListedContract> {
  claim succeeds and lists_rightly(result, db, db.company(), days.today_at(now))

  listed(db, user, db.company(), in_order(db.contracts.all().to_list()), days.today_at(now))
}

// Whether it has every contract and no other, each as it's saved and where it really stands.
spec fn lists_rightly(all: [ListedContract], db: State, company: Company, today: Date) -> Bool {
  every id: Text {
    db.contracts.has(id) == any it in all { it.saved.id == id }
  }
    and every it in all {
      db.contracts.row(it.saved.id) is some(contract)
        and is_shown_as(it, contract)
        and is_right(it.standing, company, contract.terms(), today)
    }
}

// Whether the change from the `usual` company to the `actual` one strands the contract with this
// id.
pub spec fn is_lost(db: State, id: Text, usual: Company, actual: Company, today: Date) -> Bool {
  db.contracts.row(id) is some(contract) and strands(usual, actual, contract.terms(), today)
}

// `actual` is the `usual` company after a change, such as another absence. Returns the contracts
// that the change strands.
pub fn lost(db: State, usual: Company, actual: Company, today: Date) -> List<Row> {
  claim every id: Text {
    (any row in result { row.0 == id }) == is_lost(db, id, usual, actual, today)
  }

  rows = db.contracts.all().to_list()
  stranded = deadlines.stranded_by(usual, actual, rows.map(row => row.1.terms()), today)
  prove every row in rows {
    stranded.has(row.1.terms()) == is_lost(db, row.0, usual, actual, today)
  }

  prove every id: Text {
    if db.contracts.has(id) {
      any row in rows { row.0 == id }
    }
  }

  in_order(rows.filter(row => stranded.has(row.1.terms())))
}

fn in_order(take rows: List<Row>) -> List<Row> {
  rows.sort_by(((_, contract)) => (contract.period.last, unicode.lower(contract.title)))
  rows
}

// Those that stand alike stay in the order of `rows`.
pub fn listed(
  db: State,
  user: User,
  company: Company,
  rows: [Row],
  today: Date,
) -> List<ListedContract> {
  claim every row in rows {
    any it in result { it.saved.id == row.0 }
  }

  claim every it in result {
    any row in rows {
      it.saved.id == row.0
        and is_shown_as(it, row.1)
        and is_right(it.standing, company, row.1.terms(), today)
    }
  }

  standings = deadlines.standings(company, rows.map(row => row.1.terms()), today)
  all = List.filled_by(rows.size, i => shown(db, user, rows[i].0, rows[i].1, standings[i]))
  all.sorted_by(it => rank(it.standing))
}

spec fn is_shown_as(it: ListedContract, contract: Contract) -> Bool {
  Details { title, amount, period } = it.saved.details
  title == contract.title and amount == contract.amount and period == contract.period
}

fn shown(db: State, user: User, id: Str, contract: Contract, standing: Standing) -> ListedContract {
  claim result.saved.id == id and result.standing == standing and is_shown_as(result, contract)

  ListedContract {
    saved: SavedContract { id, details: details_of(contract) },
    owner: db.name_of(contract.owner_id),
    standing,
    may_change: access.may_change(user, contract),
  }
}

table rank(standing: Standing) -> Int {
  :stranded(_, _)   => 0
  :overdue          => 1
  :can_be_signed(_) => 2
}

fn details_of(contract: Contract) -> Details {
  Details { title: contract.title, amount: contract.amount, period: contract.period }
}

// allow(mass-assignment): An Amount and a Period are just what the person types.
export mutation add(edit db: State, edit tx: Tx, details: Details) {
  Details { title, amount, period } = details
  names.check_legible(title, "title")
  check_not_passed(period.last, tx.now)
  db.contracts.insert(tx.new_id(), Contract { owner_id: tx.user_id, title, amount, period })
}

// allow(mass-assignment): An Amount and a Period are just what the person types.
export mutation update(
  user: User,
  edit db: State,
  edit tx: Tx,
  id: Text,
  change: Edit<Details>,
) -> Details {
  saved = access.contract_to_change(db, user, id)
  details = change.over(details_of(saved))
  Details { title, amount, period } = details
  if title != saved.title { names.check_legible(title, "title") }

  // An overdue contract can be corrected without being moved.
  if period.last != saved.period.last { check_not_passed(period.last, tx.now) }
  db.contracts.put(id, Contract { ..saved, title, amount, period })
  details
}

// Returns none if it had no appointment for today or later.
// allow(mass-assignment): What was seen is only compared.
export mutation remove(
  user: User,
  edit db: State,
  edit tx: Tx,
  seen: Seen<SavedContract>,
) -> Aftermath? {
  spec today = days.today_at((old tx).now)
  spec is_secretary = (old tx).role >= Role.secretary.rank()
  claim if succeeds {
    db.contracts.row(seen.value.id) is none
      and db.contracts.differs_only_at((old db).contracts, seen.value.id)
  }

  claim if succeeds { aftermath.strands_none(old db, db, today) }
  claim aftermath.spares_others(old db, db, seen.value.id)
  claim if succeeds {
    aftermath.ends_rightly(old db, db, seen.value.id, is_secretary, today)
  }

  id = seen.value.id
  saved = access.contract_to_change(db, user, id)
  seen.check_unchanged(SavedContract { id, details: details_of(saved) })
  aftermath.remove_with_appointments(edit db, edit tx, id)
}

fn check_not_passed(last: Date, now: Moment) {
  if last < days.today_at(now) { fail calls.invalid("The last day has already passed.") }
}
