// The record of every change to who has authority.
import fields
import time { Date }
import server/backend { Tx, User }
import /share/days
import ./state { Entry, History, State, Subject, Topic, is_extended, is_recorded }

// The text has names as they are now, so that it stays true if they change.
pub fn record(edit db: State, edit tx: Tx, topic: Topic, id: Str, text: Str) {
  claim is_recorded(old db.history, db.history, topic, id)
  claim is_extended(old db.history, db.history)

  (subject, author_name) = (Subject { topic, id }, db.name_of(tx.user_id))
  entry = Entry { at: tx.now, author_id: tx.user_id, text, subject, author_name }
  db.history.insert(tx.new_id(), entry)
}

// Puts the entries that this change has added to `earlier` under another name.
pub fn sign_new_entries(edit db: State, earlier: History, author_name: Text) {
  claim every key: Text {
    was = (old db).history.row(key)
    db.history.row(key)
      == if earlier.row(key) is none { was.map(it => Entry { ..it, author_name }) } else { was }
  }

  claim every topic: Topic {
    every id: Text {
      is_recorded(earlier, db.history, topic, id)
        == is_recorded(earlier, (old db).history, topic, id)
    }
  }

  // The new entries are the last, but a proof can't tell that ids only go up.
  keys = db.history.all().keys().filter(key => not earlier.has(key))
  for done, key in keys {
    invariant every other: Text {
      was = (old db).history.row(other)
      db.history.row(other)
        == if keys[..done].has(other) { was.map(it => Entry { ..it, author_name }) } else { was }
    }

    _ = db.history.update(key, entry => { entry.author_name = author_name })
  }
}

pub data Change { key id: Text, day: Date, author: Text, text: Text }

pub Change is fields.Fields

export query list(_: User, db: State) -> List<Change> {
  // Whatever has become of the author since, each entry is shown under the name that it was made
  // under.
  claim succeeds and every change in result {
    db.history.row(change.id) is some(entry)
      and if entry.author_name is some(name) {
        today = db.name_of(entry.author_id)
        change.author == if name == today { name } else { "{name} (now {today})" }
      }
  }

  db.history.all().reversed().map(row => {
    entry = row.value()
    Change {
      id: row.key(),
      day: days.today_at(entry.at),
      author: author_of(db, entry),
      text: entry.text,
    }
  })
}

fn author_of(db: State, entry: Entry) -> Text {
  today = db.name_of(entry.author_id)
  match entry.author_name {
    some(name) if name != today => "{name} (now {today})"
    else => today
  }
}
