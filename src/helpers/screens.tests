// Fills in the page's forms, and reads back what its screens show.
import test_tabs { BrowserTab, css }
import server/scenarios { TestClient }
import ./staff { email_of }

pub fn sign_in_by_form(tab: BrowserTab, name: Str, password: Str) {
  tab.type("Email", email_of(name))
  tab.type("Password", password)
  tab.click("Sign in")
}

pub fn type_days(tab: BrowserTab, first: Str, last: Str) {
  tab.type("First day away", first)
  tab.type("Last day away", last)
}

// The texts in one of a table's columns, counting from 1.
pub fn column_texts(tab: BrowserTab, number: Int) -> List<Text> {
  tab.texts(css("tbody td:nth-child({number})"))
}

// Searches a table, and returns the name or the title that each row begins with.
pub fn found(tab: BrowserTab, search: Str) -> List<Text> {
  tab.type("Search", search)
  tab.texts(css("tbody td:first-child :is(.name, strong)"))
}

pub fn verdict(tab: BrowserTab) -> Text { tab.texts(css(".verdict")).join("") }

// Each row's title, and where it stands.
pub fn standings(client: TestClient) -> List<Text> {
  tab = client.open_tab("/contracts")
  (titles, parts) = (column_texts(tab, 1), tab.texts(css(".standing > :is(.badge, .detail)")))
  tab.close()
  List.filled_by(titles.size, i => "{titles[i]}: {parts[2 * i]}. {parts[2 * i + 1]}")
}

// Each row of the Stand-ins screen.
pub fn appointed(client: TestClient) -> List<Text> {
  tab = client.open_tab("/stand-ins")
  names = tab.texts(css("tbody .name"))
  (terms, titles) = (column_texts(tab, 3), column_texts(tab, 5))
  tab.close()
  List.filled_by(names.size / 2, i => {
    "{names[2 * i]} for {names[2 * i + 1]}, {terms[i]}: {titles[i]}"
  })
}

// The appointments that the first screen lists.
pub fn left_over_for(client: TestClient) -> List<Text> {
  tab = client.open_tab("/")
  (pairs, terms) = (tab.texts(css(".left-over strong")), tab.texts(css(".left-over small")))
  expect tab.count(css(".left-over")) == min(pairs.size, 1)
  tab.close()
  List.filled_by(pairs.size, i => "{pairs[i]}, {terms[i]}")
}
