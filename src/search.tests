// Scenes about searching the tables.
import calls { Seen }
import test_tabs { BrowserTab, css, role }
import text_search
import unicode
import server/scenarios { wait }
import ./contracts
import ./departments
import ./helpers/requests { appointing, going_away, keeping, saving, titled }
import ./helpers/screens { column_texts, found }
import ./helpers/staff { as_secretary, invited, signed_in }
import ./helpers/teams { Team, set_up_contracts }
import ./history
import ./main { play }
import ./people
import ./stand_ins

with scenarios

// Dawit is standing in for Almaz today, to save Hamburg. Genoa is stranded, and Zed is invited.
fn set_up_tenth_of_march() {
  Team { almaz, dawit, hana, selam } = set_up_contracts()
  _ = hana.client.send(Server.contracts.remove(Seen.of(titled(hana.client, "Trieste").saved)))
  almaz.client.send(going_away(10, 12))
  selam.client.send(saving("Hamburg", dawit, almaz, 10))
  wait(9 * 24h)
  signed_in("Hana").send(keeping("Genoa", "80,000", 11, 11))
  as_secretary().send(Server.people.invite("Zed", "zed@example.com"))
}

test "a search finds the words that a row shows, and not those behind them" with test_tabs {
  play(() => {
    set_up_tenth_of_march()
    tab = as_secretary().open_tab("/stand-ins")
    for search in ["Standing in", "Director", "Hamburg"] { expect found(tab, search) == ["Dawit"] }
    expect found(tab, "signing").is_empty()

    tab.click("Contracts")
    for search in ["Stranded", "80,000"] { expect found(tab, search) == ["Genoa"] }
    expect found(tab, "Mar") == ["Genoa", "Hamburg"]

    tab.click("People")
    expect found(tab, "Invited") == ["Zed"] and found(tab, "dawit@example.com") == ["Dawit"]
    hers = signed_in("Hana").open_tab("/people")
    for search in ["Invited", "dawit@example.com"] { expect found(hers, search).is_empty() }
  })
}

// ## Every table, against what's drawn

// Each table has each kind of row. It ends on 10 March.
fn set_up_every_kind_of_row() {
  Team { almaz, dawit, hana, selam } = set_up_contracts()
  almaz.client.send(going_away(10, 12))
  selam.client.send(saving("Hamburg", dawit, almaz, 10))
  _ = hana.client.send(Server.contracts.remove(Seen.of(titled(hana.client, "Hamburg").saved)))
  dawit.client.send(keeping("Hamburg", "70,000", 11, 11))
  selam.client.send(saving("Hamburg", hana, almaz, 11))
  hana.client.send(keeping("Oslo", "7.50", 2, 3))
  hana.client.send(keeping("Genoa", "80,000", 12, 12))
  selam.client.send(appointing(selam, dawit))
  selam.client.send(appointing(almaz, hana, 2, 3))
  selam.client.send(Server.people.set_disabled(invited("Yonas").1, true))
  for (days, name) in [(1, "Legal"), (8, "Quality")] {
    wait(days * 24h)
    _ = as_secretary().send(Server.departments.add(name))
  }

  as_secretary().send(Server.people.invite("Zed", "zed@example.com"))
}

// What each row has to read, apart from its buttons and the pictures of people's initials.
fn rows_on(tab: BrowserTab) -> List<Text> {
  if tab.is_visible("No results") { return [] }
  parts = ".nameplate > div > *, .standing > *, td:not(:has(.nameplate, .standing, button))"
  List.filled_by(tab.count(css("tbody tr")), i => {
    tab.texts(css("tbody tr:nth-child({i + 1}) :is({parts})")).join(" ")
  })
}

fn words_in(text: Str) -> List<Text> {
  words = unicode.split_where(text, c => c.is_space() or c is '"' | ':' | '{' | '}' | '[' | ']')
  words.map(word => Text(word.strip_suffix(",") else word)).filter(word => not word.is_empty())
}

// Each word has to find just the rows that show it.
fn check_search(tab: BrowserTab, words: [Text]) {
  rows = rows_on(tab)
  for word in Set.of(words) {
    tab.type("Search", word)
    expect (word, rows_on(tab)) == (word, rows.filter(row => text_search.contains(row, word)))
  }

  tab.type("Search", "")
}

// The secretary's words are tried by a member too, with whatever the server sends behind them.
test "each table's search goes by just what its rows show to the person searching" with test_tabs {
  set_time_limit(5m)
  play(() => {
    set_up_every_kind_of_row()
    secretary = as_secretary()
    (address, reply) = match each("stand-ins", "contracts", "people", "history") {
      "stand-ins" => ("/stand-ins", secretary.post_call(Server.stand_ins.list()))
      "contracts" => ("/contracts", secretary.post_call(Server.contracts.list()))
      "people" => ("/people", secretary.post_call(Server.people.list()))
      else => ("/history", secretary.post_call(Server.history.list()))
    }

    words =
      words_in(secretary.open_tab(address).texts(css("table")).join(" ")) + words_in(reply.body)
    tab = each(secretary, signed_in("Hana")).open_tab(address)
    check_search(tab, words)

    tab.click("Columns")
    (all, second) = (rows_on(tab), role(:checkbox, tab.texts(css("th"))[1]))
    tab.click(second)
    expect rows_on(tab) != all
    check_search(tab, words)
    tab.click(second)
    expect rows_on(tab) == all
  })
}

test "a column sorts by what's behind its words" with test_tabs {
  play(() => {
    set_up_every_kind_of_row()
    tab = as_secretary().open_tab("/stand-ins")
    tab.click(role(:button, "Today"))
    expect column_texts(tab, 4) == ["Standing in", "Not needed", "Not started", "Ended"]
    tab.click(role(:button, "For contract"))
    expect column_texts(tab, 5) == ["Hamburg", "Contract removed", "None", "None"]

    tab.click("People")
    tab.click(role(:button, "Office"))
    expect column_texts(tab, 2)
      == ["Director", "Manager", "Manager", "No authority", "No authority", "Has left"]

    tab.click("History")
    for _ in 0..2 { tab.click(role(:button, "Date")) }
    expect column_texts(tab, 2)[..3] == ["10 Mar 2027", "2 Mar 2027", "1 Mar 2027"]
  })
}
