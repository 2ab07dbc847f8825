// The record of every change to who has authority.
import fields
import time { Date }
import server/backend { Tx, User }
import /share/days
import ./state { Entry, State }

// The text has names as they are now, so that it stays true if they change.
pub fn record(edit db: State, edit tx: Tx, text: Str) {
  db.history.insert(tx.new_id(), Entry { at: tx.now, author_id: tx.user_id, text })
}

pub data Change { key id: Text, day: Date, author: Text, text: Text }

pub Change is fields.Fields

export query list(_: User, db: State) -> List<Change> {
  db.history.all().reversed().map(row => {
    Entry { at, author_id, text } = row.value()
    Change { id: row.key(), day: days.today_at(at), author: db.name_of(author_id), text }
  })
}
