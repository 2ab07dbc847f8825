// Gets people into a scene: signed in, invited, and with a name and authority.
import calls { Edit }
import server/scenarios {
  Checkpoint, TestClient, anonymous, as_user, becomes_true, checkpoint, last_as_reply,
}
import /share/policy { Authority, Office }
import ../account
import ../departments
import ../directory { Details }
import ../people
import ../reset
import ../roles { Role }

pub fn email_of(name: Str) -> Text { "{name.cut(' ').0.lower_ascii()}@example.com" }

// Returns the code in the newest mail to them, which starts with a link that ends in it.
pub fn mailed_code(name: Str, since: Checkpoint) -> Text {
  to_them: Text = "MAIL {email_of(name)}"
  expect becomes_true(20s, () => not since.outgoing_calls(to_them).is_empty())
  line = copy last_as_reply(since.outgoing_calls(to_them)).body.lines()[0]
  Text(line.cut('#').1 else line)
}

// The settings in `play` add the secretary.
pub fn as_secretary() -> TestClient { signed_in("secretary") }

pub fn signed_in(name: Str) -> TestClient {
  signing_in = Server.account.sign_in(email_of(name), "a-password")
  as_user(name).with_login(anonymous().post_call(signing_in))
}

// Returns someone whom the secretary has invited, and their account's id.
pub fn invited(name: Str, role: Role = :member) -> (TestClient, Text) {
  (secretary, since) = (as_secretary(), checkpoint())
  secretary.send(Server.people.invite(name, email_of(name)))
  anonymous().send(Server.reset.set_password(mailed_code(name, since), "a-password"))
  id = id_of(secretary, name)
  if role is :secretary { secretary.send(Server.people.set_role(id, role)) }
  (signed_in(name), id)
}

pub fn id_of(secretary: TestClient, name: Str) -> Text {
  everyone = secretary.send(Server.people.list())
  copy (everyone.first_where(it => it.email == email_of(name)) else panic("not listed")).id
}

pub data Employee { client: TestClient, id: Text }

// Invites someone and gives them authority, adding their department if it's new.
pub fn hire(name: Str, office: Office, department: Str) -> Employee {
  (secretary, (client, id)) = (as_secretary(), invited(name))
  known = secretary.send(Server.departments.list()).filter(it => it.name == department)
  department_id = known.first()?.id else secretary.send(Server.departments.add(department))
  set_authority(secretary, id, Authority { office, department_id })
  Employee { client, id }
}

pub fn details_of(client: TestClient, id: Str) -> Details {
  copy client.send(Server.directory.list()).filter(it => it.id == id)[0].details
}

pub fn set_authority(client: TestClient, id: Str, authority: Authority?) {
  saved = details_of(client, id)
  _ = client.send(Server.directory.update(id, Edit.of(saved, Details { ..saved, authority })))
}

pub fn rename(client: TestClient, id: Str, name: Str) {
  saved = details_of(client, id)
  _ = client.send(Server.directory.update(id, Edit.of(saved, Details { ..saved, name })))
}
