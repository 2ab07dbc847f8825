// Calls to the server, as the page would make them. One whose name ends in -ing only builds its
// call, for any client to send.
import calls { Edit, ExportCall, Seen }
import server/scenarios { TestClient }
import /share/days { in_march, march }
import /share/money { dollars }
import /share/policy { Rule }
import ../absences { Note, OwnAbsence }
import ../contracts { Details, ListedContract, SavedContract, Title }
import ../history
import ../offers
import ../signing_rules
import ../stand_ins
import ./staff { Employee, as_secretary }

// ## Rules and the history

pub fn record_rules(rules: [Rule]) {
  secretary = as_secretary()
  for rule in rules { secretary.send(Server.signing_rules.add(rule)) }
}

pub fn remove_rule_for_large_amounts(secretary: TestClient) {
  saved = copy secretary.send(Server.signing_rules.list()).rules[2].saved
  secretary.send(Server.signing_rules.remove(Seen.of(saved)))
}

pub fn latest_change(client: TestClient) -> Text { copy client.send(Server.history.list())[0].text }

// The entries that `action` adds to the history, oldest first, each after its author.
pub fn entries_added(client: TestClient, action: fn()) -> List<Text> {
  known = client.send(Server.history.list()).size
  action()
  client.send(Server.history.list()).reversed()[known..].map(it => "{it.author}: {it.text}")
}

// ## Absences

pub fn going_away(first: Int, last: Int, note: Note = "") -> ExportCall<()> {
  Server.absences.add(absences.Details { period: in_march(first, last), note })
}

pub fn first_absence(client: TestClient) -> OwnAbsence {
  copy client.send(Server.absences.mine())[0]
}

// ## Contracts

pub fn keeping(title: Title, amount: Str, first: Int, last: Int) -> ExportCall<()> {
  Server.contracts.add(Details { title, amount: dollars(amount), period: in_march(first, last) })
}

pub fn titled(client: TestClient, title: Str) -> ListedContract {
  all = client.send(Server.contracts.list())
  copy (all.first_where(it => it.saved.details.title == title) else panic("not listed"))
}

pub fn retitling(saved: SavedContract, title: Title) -> ExportCall<Details> {
  Server.contracts.update(saved.id, Edit.of(saved.details, Details { ..saved.details, title }))
}

pub fn move_hamburg_to_bremen(client: TestClient) {
  SavedContract { id, details } = titled(client, "Hamburg").saved
  bremen = Details { ..details, title: "Bremen", period: in_march(13, 14) }
  _ = client.send(Server.contracts.update(id, Edit.of(details, bremen)))
}

// ## Stand-ins

pub fn appointing(
  stand_in: Employee,
  holder: Employee,
  first: Int = 1,
  last: Int? = none,
) -> ExportCall<()> {
  Server.stand_ins.appoint(stand_in.id, holder.id, march(first), last.map(day => march(day)))
}

pub fn offered(title: Str) -> List<Text> {
  secretary = as_secretary()
  advice = secretary.send(Server.offers.list(titled(secretary, title).saved.id))
  advice.offers.map(it => "{it.stand_in.name} for {it.holder.name} on {it.day.day}")
}

pub fn saving(title: Str, stand_in: Employee, holder: Employee, day: Int) -> ExportCall<()> {
  id = titled(as_secretary(), title).saved.id
  Server.offers.choose(id, stand_in.id, holder.id, march(day))
}
