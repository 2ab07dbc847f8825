// The record of every change to who has authority.
import fields
import time { Date }
import server/backend { Tx, User }
import /share/days
import ./state { Entry, State, Subject, Topic, is_extended, is_recorded }

// The text has names as they are now, so that it stays true if they change.
pub fn record(edit db: State, edit tx: Tx, topic: Topic, id: Str, text: Str) {
  claim is_recorded(old db.history, db.history, topic, id)
  claim is_extended(old db.history, db.history)

  subject = Subject { topic, id }
  db.history.insert(tx.new_id(), Entry { at: tx.now, author_id: tx.user_id, text, subject })
}

pub data Change { key id: Text, day: Date, author: Text, text: Text }

pub Change is fields.Fields

export query list(_: User, db: State) -> List<Change> {
  // Whatever has become of the author since, each entry is shown under the name that it was made under.
  claim succeeds and every change in result {
    db.history.row(change.id) is some(entry)
      and if entry.author_name is some(name) {
        today = db.name_of(entry.author_id)
        change.author == if name == today { name } else { "{name} (now {today})" }
      }
  }

  db.history.all().reversed().map(row => {
    Entry { at, author_id, text, .. } = row.value()
    Change { id: row.key(), day: days.today_at(at), author: db.name_of(author_id), text }
  })
}
