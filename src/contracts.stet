// The contracts that are still to be signed.
import calls { Edit, Seen }
import fields
import time { Date }
import unicode
import server/backend { Now, Tx, User }
import /share/days { SigningDays }
import /share/money { Amount }
import ./access
import ./planning/company { Company }
import ./planning/deadlines { Standing, can_be_signed, is_right, is_stranded }
import ./state { Contract, State }

pub type Title = state.Title
pub data Details { title: Title, amount: Amount, period: SigningDays }
pub data SavedContract { key id: Text, details: Details }
pub data ListedContract { saved: SavedContract, owner: Text, standing: Standing, may_change: Bool }

pub ListedContract is fields.Fields

export query list(user: User, db: State, now: Now) -> List<ListedContract> {
  claim succeeds and lists_rightly(result, db, db.company(), days.today_at(now))

  listed(db, user, db.company(), days.today_at(now))
}

// Whether it has every contract and no other, each as it's saved and where it really stands.
spec fn lists_rightly(all: [ListedContract], db: State, company: Company, today: Date) -> Bool {
  every id: Text {
    db.contracts.has(id) == any it in all { it.saved.id == id }
  }
    and every it in all {
      db.contracts.row(it.saved.id) is some(contract)
        and is_shown_as(it, contract)
        and is_right(it.standing, company, contract.terms(), today)
    }
}

// Whether it has just the contracts that could be signed in `usual`, but not in `actual`.
pub spec fn are_lost(
  named: [ListedContract],
  db: State,
  usual: Company,
  actual: Company,
  today: Date,
) -> Bool {
  every id: Text {
    (any it in named { it.saved.id == id })
      == (db.contracts.row(id) is some(contract)
        and can_be_signed(usual, contract.terms(), today)
        and not can_be_signed(actual, contract.terms(), today))
  }
}

// `actual` is the `usual` company with another absence. Returns the contracts that it strands.
pub fn lost(
  db: State,
  user: User,
  usual: Company,
  actual: Company,
  today: Date,
) -> List<ListedContract> {
  claim are_lost(result, db, usual, actual, today)

  (before, after) = (listed(db, user, usual, today), listed(db, user, actual, today))
  signable_ids = before.filter(it => it.standing is :can_be_signed(_)).map(it => it.saved.id)
  prove every id: Text {
    signable_ids.has(id)
      == (db.contracts.row(id) is some(contract) and can_be_signed(usual, contract.terms(), today))
  }

  prove every it in after {
    db.contracts.row(it.saved.id) is some(contract)
      and (it.standing is :stranded(_, _)) == is_stranded(actual, contract.terms(), today)
  }

  after.filter(it => it.standing is :stranded(_, _) and signable_ids.has(it.saved.id))
}

fn listed(db: State, user: User, company: Company, today: Date) -> List<ListedContract> {
  claim lists_rightly(result, db, company, today)

  rows = db.contracts.all().to_list()
  standings = deadlines.standings(company, rows.map(row => row.1.terms()), today)
  all = List.filled_by(rows.size, i => shown(db, user, rows[i].0, rows[i].1, standings[i]))

  prove every id: Text {
    if db.contracts.has(id) {
      any i in 0..rows.size { rows[i].0 == id }
    }
  }

  prove lists_rightly(all, db, company, today)
  all.sorted_by(it => {
    (rank(it.standing), it.saved.details.period.last, unicode.lower(it.saved.details.title))
  })
}

spec fn is_shown_as(it: ListedContract, contract: Contract) -> Bool {
  Details { title, amount, period } = it.saved.details
  title == contract.title and amount == contract.amount and period == contract.period
}

fn shown(db: State, user: User, id: Str, contract: Contract, standing: Standing) -> ListedContract {
  claim result.saved.id == id and result.standing == standing and is_shown_as(result, contract)

  ListedContract {
    saved: SavedContract { id, details: details_of(contract) },
    owner: db.name_of(contract.owner_id),
    standing,
    may_change: access.may_change(user, contract),
  }
}

table rank(standing: Standing) -> Int {
  :stranded(_, _)   => 0
  :overdue          => 1
  :can_be_signed(_) => 2
}

fn details_of(contract: Contract) -> Details {
  Details { title: contract.title, amount: contract.amount, period: contract.period }
}

// allow(mass-assignment): An Amount and a Period are just what the person types.
export mutation add(edit db: State, edit tx: Tx, details: Details) {
  Details { title, amount, period } = details
  check_not_passed(period.last, tx.now)
  db.contracts.insert(tx.new_id(), Contract { owner_id: tx.user_id, title, amount, period })
}

// allow(mass-assignment): An Amount and a Period are just what the person types.
export mutation update(
  user: User,
  edit db: State,
  edit tx: Tx,
  id: Text,
  change: Edit<Details>,
) -> Details {
  saved = access.contract_to_change(db, user, id)
  details = change.over(details_of(saved))
  Details { title, amount, period } = details

  // An overdue contract can be corrected without being moved.
  if period.last != saved.period.last { check_not_passed(period.last, tx.now) }
  db.contracts.put(id, Contract { ..saved, title, amount, period })
  details
}

// allow(mass-assignment): What was seen is only compared.
export mutation remove(user: User, edit db: State, seen: Seen<SavedContract>) {
  id = seen.value.id
  saved = access.contract_to_change(db, user, id)
  seen.check_unchanged(SavedContract { id, details: details_of(saved) })
  db.contracts.remove(id)
}

fn check_not_passed(last: Date, now: Moment) {
  if last < days.today_at(now) { fail calls.invalid("The last day has already passed.") }
}
