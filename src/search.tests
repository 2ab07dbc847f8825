// Scenes about searching the tables.
import calls { Seen }
import test_tabs { BrowserTab, css }
import server/scenarios { wait }
import ./absences { going_away }
import ./account { as_secretary, signed_in }
import ./contracts { Office, keeping, set_up_contracts, titled }
import ./main { play }
import ./offers { saving_hamburg }
import ./people

with scenarios

// Dawit is standing in for Almaz today, to save Hamburg. Genoa is stranded, and Zed is invited.
fn set_up_tenth_of_march() {
  Office { almaz, dawit, hana, selam } = set_up_contracts()
  _ = hana.client.send(Server.contracts.remove(Seen.of(titled(hana.client, "Trieste").saved)))
  almaz.client.send(going_away(10, 12))
  selam.client.send(saving_hamburg(dawit, almaz, 10))
  wait(9 * 24h)
  signed_in("Hana").send(keeping("Genoa", "80,000", 11, 11))
  as_secretary().send(Server.people.invite("Zed", "zed@example.com"))
}

// The name or the title that each row begins with.
fn found(tab: BrowserTab, search: Str) -> List<Text> {
  tab.type("Search", search)
  tab.texts(css("tbody td:first-child :is(.name, strong)"))
}

test "a search finds the words that a row shows, and not those behind them" with test_tabs {
  play(() => {
    set_up_tenth_of_march()
    tab = as_secretary().open_tab("/stand-ins")
    for search in ["Standing in", "Director", "Hamburg"] { expect found(tab, search) == ["Dawit"] }
    expect found(tab, "signing").is_empty()

    tab.click("Contracts")
    for search in ["Stranded", "80,000"] { expect found(tab, search) == ["Genoa"] }
    expect found(tab, "Mar") == ["Genoa", "Hamburg"]

    tab.click("People")
    expect found(tab, "Invited") == ["Zed"] and found(tab, "dawit@example.com") == ["Dawit"]
    hers = signed_in("Hana").open_tab("/people")
    for search in ["Invited", "dawit@example.com"] { expect found(hers, search).is_empty() }
  })
}
