import test_tabs { css }
import server/scenarios
import ./helpers/requests { latest_change }
import ./helpers/screens { column_texts }
import ./helpers/staff { as_secretary, details_of, hire, invited, set_authority }
import ./main { play }
import ./people

with scenarios

test "the secretary gives someone authority, and takes it away" with test_tabs {
  play(() => {
    (dawit, _) = (hire("Dawit", :director, "Finance"), invited("Hana"))
    tab = as_secretary().open_tab("/people")
    tab.click("Edit Hana")
    tab.click("Has authority to sign")
    tab.type("Signs as", "Manager")
    tab.type("In the department", "Finance")
    tab.click("Save")
    expect latest_change(dawit.client) == "Gave Hana authority as Manager, Finance"
    expect tab.texts(css("tbody .name")) == ["Company secretary", "Dawit", "Hana"]
    expect column_texts(tab, 2) == ["No authority", "Director", "Manager"]
    expect column_texts(tab, 3) == ["", "Finance", "Finance"]

    tab.click("Edit Hana")
    tab.click("Has authority to sign")
    tab.click("Save")
    expect column_texts(tab, 2) == ["No authority", "Director", "No authority"]
  })
}

test "a manager can't promote themselves" with test_tabs {
  play(() => {
    hana = hire("Hana", :manager, "Export")
    tab = hana.client.open_tab("/people")
    expect tab.is_visible("Manager") and not tab.is_visible("Edit Hana")
    promoted =
      details_of(hana.client, hana.id).authority.map(it => Authority { ..it, office: :director })
    expect set_authority(hana.client, hana.id, promoted) fails e and e.kind is :forbidden
  })
}

test "someone who leaves loses their authority, and doesn't get it back by returning" {
  play(() => {
    (secretary, hana) = (as_secretary(), hire("Hana", :manager, "Export"))
    authority = details_of(secretary, hana.id).authority
    secretary.send(Server.people.set_disabled(hana.id, true))
    expect set_authority(secretary, hana.id, authority) fails e
      and e.message == "That person no longer works here."
    secretary.send(Server.people.set_disabled(hana.id, false))
    expect latest_change(secretary) == "Let Hana back in"
    expect details_of(secretary, hana.id).authority is none
    set_authority(secretary, hana.id, authority)
  })
}

test "withdrawing an invitation takes away the authority that went with it" with test_tabs {
  play(() => {
    (secretary, hana) = (as_secretary(), hire("Hana", :manager, "Export"))
    secretary.send(Server.people.invite("Biruk", "biruk@example.com"))
    biruk_id = copy secretary.send(Server.directory.list())[0].id
    set_authority(secretary, biruk_id, details_of(secretary, hana.id).authority)

    tab = secretary.open_tab("/people")
    expect tab.is_visible("biruk@example.com · Invited")
    for step in ["Biruk's account", "Send the invitation again"] { tab.click(step) }
    expect tab.screen().contains("A new link is on its way.")
    for step in ["Biruk's account", "Withdraw the invitation", "Withdraw"] { tab.click(step) }
    expect tab.texts(css("tbody .name")) == ["Company secretary", "Hana"]
    expect latest_change(secretary) == "Took away Biruk's authority as Manager, Export"
  })
}

test "the secretary corrects a name, which the history notes" with test_tabs {
  play(() => {
    tab = as_secretary().open_tab("/people")
    tab.click("Edit Company secretary")
    tab.type("Full name", "ሰላም ታደሰ")
    tab.click("Save")
    expect tab.texts(css("tbody .name")) == ["ሰላም ታደሰ"]
    expect latest_change(as_secretary()) == "Renamed Company secretary to ሰላም ታደሰ"
  })
}
