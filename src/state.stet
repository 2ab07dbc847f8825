// What the server saves, and the rules that it follows. Rows are held in memory, and each change is
// synced to a log on disk before the reply is sent.
import server/members
import server/saved_state
import server/store
import ./roles { Role }

// A form shows the message that follows each `where`.
pub type Name = Text
  where not it.is_blank() and it.char_count() <= 100, "Enter a name of up to 100 characters."

pub type State {
  pub names: store.Table<Text, Name> = store.Table(),  // by account id
  pub departments: store.Table<Text, Name> = store.Table(),
}

pub State is store.Tables

pub const database = saved_state.Database<State>.new()

// Users sign in with an email address that they've shown is theirs. Their session is in a cookie.
pub const store_options: saved_state.Options = saved_state.Options {
  members: members.Options {
    token_transport: :cookie,
    names: :confirmed_emails,
    // A secretary who leaves can then be removed by their successor.
    top_role: Role.secretary.rank(),
  },
}

pub State is saved_state.Stored {
  keeps_members = true
  keeps_jobs = true
  staff_role = Role.secretary.rank()

  // This runs after every change, whichever mutation made it. If a rule is broken, nothing is
  // saved.
  fn rules(before: State, after: State, edit tx: saved_state.Tx) {
    State { names, departments } = after
    is_secretary = tx.role >= Role.secretary.rank()

    // A secretary who comes from the server's settings is named before they have a role.
    is_just_arriving =
      names.all_changes(before.names, (id, was, _) => id == tx.user_id and was is none)
    kept_people =
      tx.keeps_rule("only the secretary changes people", is_secretary or is_just_arriving)
    proved require kept_people

    is_authority_unchanged = departments.all_changes(before.departments, (_, _, _) => false)
    kept_authority = tx.keeps_rule(
      "only the secretary changes who has authority",
      is_secretary or is_authority_unchanged,
    )
    proved require kept_authority
  }
}
