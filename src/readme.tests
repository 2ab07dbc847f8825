// The example in README.md, step by step.
import test_tabs { css }
import server/scenarios
import ./helpers/screens { type_days, verdict }
import ./helpers/staff { as_secretary, email_of }
import ./main { play }

test "the example goes from an empty server to the groups and a gap" with scenarios, test_tabs {
  play(() => {
    tab = as_secretary().open_tab("/")
    tab.click("People")
    for name in ["Board", "Export", "Finance"] {
      tab.type("New department", name)
      tab.click("Add department")
    }

    for name in ["Dawit", "Hana"] {
      tab.click("Invite someone")
      tab.type("Their name", name)
      tab.type("Their email", email_of(name))
      tab.click("Invite")
    }

    for (person, name, office, department) in [
      ("Dawit", "Dawit", "Manager", "Finance"),
      ("Hana", "Hana", "Manager", "Export"),
      ("Company secretary", "Almaz", "Director", "Board"),
    ] {
      for step in ["Edit {person}", "Has authority to sign"] { tab.click(step) }
      tab.type("Full name", name)
      tab.type("Signs as", office)
      tab.type("In the department", department)
      tab.click("Save")
    }

    for step in ["Rules", "Add a rule"] { tab.click(step) }
    tab.type("Lowest amount ($)", "0.01")
    tab.type("Highest amount ($)", "50,000")
    for step in ["One more signer", "Each from a different department", "Save"] { tab.click(step) }
    tab.click("Add a rule")
    tab.type("Lowest amount ($)", "50,000.01")
    tab.type("Signer 1", "Director")
    for step in ["One more signer", "Save", "Signers"] { tab.click(step) }

    tab.type("Amount in US dollars", "60,000")
    expect verdict(tab) == "2 signatures will do for $60,000.00 on 1 Mar 2027"
    expect tab.texts(css(".groups .name")) == ["Almaz", "Dawit", "Almaz", "Hana"]
    tab.type("Amount in US dollars", "50,000")
    expect tab.texts(css(".groups .name")) == ["Dawit", "Hana"]

    for step in ["Absences", "Add an absence"] { tab.click(step) }
    type_days(tab, "2027-03-01", "2027-03-01")
    for step in ["Save", "Calendar"] { tab.click(step) }
    expect tab.texts(css(".has-gap b")) == ["1"]
    expect tab.texts(css(".day .gap")) == ["$50,000.01 and above"]
  })
}
