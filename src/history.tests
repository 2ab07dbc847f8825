import test_tabs { css }
import server/scenarios { TestClient }
import ./account { as_secretary }
import ./departments
import ./main { play }
import ./people { invited }

pub fn latest_change(client: TestClient) -> Text { copy client.send(Server.history.list())[0].text }

test "anyone can read who changed what, newest first" with scenarios, test_tabs {
  play(() => {
    tab = invited("hana").0.open_tab("/history")
    expect tab.is_visible("Nothing has been changed yet.")
    for name in ["Export", "Finance"] { _ = as_secretary().send(Server.departments.add(name)) }
    tab.reload()
    expect tab.texts(css("tbody td")) == [
      "Added the department Finance", "1 Mar 2027", "Company secretary",
      "Added the department Export", "1 Mar 2027", "Company secretary",
    ]
  })
}
