// The contracts that are still to be signed.
import calls { Edit, Seen }
import fields
import time { Date }
import unicode
import server/backend { Tx, User }
import /share/days { SigningDays }
import /share/money { Amount }
import ./access
import ./state { Contract, State }

pub type Title = state.Title
pub data Details { title: Title, amount: Amount, period: SigningDays }
pub data SavedContract { key id: Text, details: Details }
pub data ListedContract { saved: SavedContract, owner: Text, may_change: Bool }

pub ListedContract is fields.Fields

export query list(user: User, db: State) -> List<ListedContract> {
  listed = db.contracts.all().map(row => ListedContract {
    saved: SavedContract { id: row.key(), details: details_of(row.value()) },
    owner: db.name_of(row.value().owner_id),
    may_change: access.may_change(user, row.value()),
  })

  listed.sorted_by(it => (it.saved.details.period.last, unicode.lower(it.saved.details.title)))
}

fn details_of(contract: Contract) -> Details {
  Details { title: contract.title, amount: contract.amount, period: contract.period }
}

// allow(mass-assignment): An Amount and a Period are just what the person types.
export mutation add(edit db: State, edit tx: Tx, details: Details) {
  Details { title, amount, period } = details
  check_not_passed(period.last, tx.now)
  db.contracts.insert(tx.new_id(), Contract { owner_id: tx.user_id, title, amount, period })
}

// allow(mass-assignment): An Amount and a Period are just what the person types.
export mutation update(
  user: User,
  edit db: State,
  edit tx: Tx,
  id: Text,
  change: Edit<Details>,
) -> Details {
  saved = access.contract_to_change(db, user, id)
  details = change.over(details_of(saved))
  Details { title, amount, period } = details

  // An overdue contract can be corrected without being moved.
  if period.last != saved.period.last { check_not_passed(period.last, tx.now) }
  db.contracts.put(id, Contract { ..saved, title, amount, period })
  details
}

// allow(mass-assignment): What was seen is only compared.
export mutation remove(user: User, edit db: State, seen: Seen<SavedContract>) {
  id = seen.value.id
  saved = access.contract_to_change(db, user, id)
  seen.check_unchanged(SavedContract { id, details: details_of(saved) })
  db.contracts.remove(id)
}

fn check_not_passed(last: Date, now: Moment) {
  if last < days.today_at(now) { fail calls.invalid("The last day has already passed.") }
}
