// What the secretary does to other people's accounts. Nobody can change their own role or disable
// themselves, so a secretary is always left.
//
// Nothing here sets a password or an address, since whoever can do that can sign in as anyone, and
// read what's private to them. People choose their own passwords, by a link that's mailed to them.
import calls
import server/backend { After, Staff, Tx }
import server/members
import server/password_reset
import ./account_mail
import ./directory
import ./history
import ./roles { Role }
import ./state { database, State, is_recorded }

pub type Name = state.Name

// If the role went to whoever joined first, a stranger could take over a new server. If no
// secretary can sign in, a new ADMIN_EMAIL adds another, who can then disable the old ones.
pub fn add_first_secretary() {
  members.add_admin_from_env_with(
    "ADMIN_EMAIL",
    "ADMIN_PASSWORD",
    database,
    Role.secretary.rank(),
    (draft, secretary) => {
      is_first = draft.state.people.size() == 0
      name = name_for_secretary(draft.state, secretary.id)
      draft.state.people.insert(secretary.id, state.Person { name })
      if not is_first {
        text = "Added another secretary from the server's settings"
        history.record(edit draft.state, edit draft.tx, :role, secretary.id, text)
      }
    },
  )
}

fn name_for_secretary(db: State, id: Str) -> Name {
  claim not db.is_name_taken(id, result)

  var name: Name = "Company secretary", number = 1
  while db.is_name_taken(id, name) {
    number += 1
    name = "Company secretary {number}"
  }

  name
}

pub data Account {
  key id: Text,
  name: Name,
  email: Text,
  role: Role,
  is_invited: Bool,
  is_disabled: Bool,
  may_change: Bool,
}

export query list(staff: Staff) -> List<Account> {
  database.members().list().items.map(member => Account {
    id: member.id,
    name: database.state().name_of(member.id),
    email: member.name,
    role: roles.with_rank(member.role),
    is_invited: member.invited,
    is_disabled: member.disabled,
    may_change: member.id != staff.id,
  })
}

// Adds a member, and mails them a link. Until they've used it, inviting them again sends a new one.
// Checking the mail settings needs a port, which a transaction can't use. So this returns `After`,
// and Invitation's `save` is the transaction.
export mutation invite(_: Staff, name: Name, email: Text) -> After<Invitation, ()> {
  account_mail.check_can_send()
  After(Invitation { name, email })
}

data Invitation { name: Name, email: Text }

Invitation is backend.Change {
  fn save(self, staff: Staff, edit db: State, edit tx: Tx) {
    // Whoever gets the link signs in as the person who was named.
    claim if succeeds {
      last password_reset.invite returned invitee and db.people.row(invitee.id)?.name == @name
    }

    member = password_reset.invite(edit tx, @email, members.as_staff(staff), database)
    known = db.people.get(member.id) else {
      directory.check_new_name(db, member.id, @name)
      db.people.insert(member.id, state.Person { name: @name })
      return
    }

    if known.name != @name {
      fail calls.invalid(
        "That address has been invited as {known.name}. Correct that name, or withdraw that invitation."
      )
    }
  }
}

// Removes someone who hasn't accepted, which ends their link and frees their address.
export mutation withdraw(staff: Staff, edit db: State, edit tx: Tx, id: Text) {
  claim before members.withdraw_invitation(_, member_id, _, _) { member_id == id }
  claim if succeeds and (old tx).members.get(id)?.role == Role.secretary.rank() {
    is_recorded(old db.history, db.history, :role, id)
  }

  was_secretary = tx.members.get(id)?.role == Role.secretary.rank()
  members.withdraw_invitation(edit tx, id, members.as_staff(staff), database)
  directory.stop_signing(edit db, edit tx, id)
  if was_secretary { record_role(edit db, edit tx, id, :member) }
  db.people.remove(id)
}

export mutation set_role(staff: Staff, edit db: State, edit tx: Tx, id: Text, role: Role) {
  claim before members.set_role(_, member_id, rank, _, _) {
    member_id == id and rank == role.rank()
  }

  claim if succeeds and members.set_role called {
    is_recorded(old db.history, db.history, :role, id)
  }

  // Another secretary may have got there first.
  if tx.members.get(id)?.role == role.rank() { return }
  if role is :secretary and not db.works_here(id) {
    fail calls.invalid("That person no longer works here.")
  }

  members.set_role(edit tx, id, role.rank(), members.as_staff(staff), database)
  record_role(edit db, edit tx, id, role)
}

fn record_role(edit db: State, edit tx: Tx, id: Str, role: Role) {
  name = db.name_of(id)
  change = if role is :secretary {
    "Made {name} a secretary"
  } else {
    "Removed {name} as secretary"
  }

  history.record(edit db, edit tx, :role, id, change)
}

// For someone who has left. They're signed out and can't sign in, and their name stays.
export mutation set_disabled(
  staff: Staff,
  edit db: State,
  edit tx: Tx,
  id: Text,
  is_disabled: Bool,
) {
  if db.people.get(id)?.has_left == is_disabled { return }
  if is_disabled {
    members.disable(edit tx, id, members.as_staff(staff), database)
    directory.stop_signing(edit db, edit tx, id)
  } else {
    members.enable(edit tx, id, members.as_staff(staff), database)
  }

  // This is for both ways, since someone who left under an earlier release may still be a
  // secretary.
  set_role(staff, edit db, edit tx, id, :member)

  _ = db.people.update(id, person => { person.has_left = is_disabled })
  name = db.name_of(id)
  change = if is_disabled { "Marked {name} as having left" } else { "Let {name} back in" }
  history.record(edit db, edit tx, :person, id, change)
}
