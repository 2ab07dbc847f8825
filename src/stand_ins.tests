import test_tabs { css }
import server/scenarios { kill, start, wait }
import /share/days { date }
import ./helpers/requests { appointing, going_away, latest_change, move_hamburg_to_bremen }
import ./helpers/screens { appointed, column_texts }
import ./helpers/staff { Employee, as_secretary, hire, set_authority }
import ./helpers/teams { Team, set_up_stand_in }
import ./main { play }
import ./people

with scenarios

fn director_and_manager() -> (Employee, Employee) {
  (hire("Almaz", :director, "Board"), hire("Hana", :manager, "Export"))
}

test "the secretary appoints a stand-in, and removes them" with test_tabs {
  play(() => {
    (almaz, _) = director_and_manager()
    tab = as_secretary().open_tab("/stand-ins")
    tab.click("Appoint a stand-in")
    tab.type("While this colleague is away", "Almaz (Director, Board)")
    tab.type("This person signs for them", "Almaz (Director, Board)")
    tab.click("Appoint")
    expect tab.is_visible("Nobody can stand in for themselves.")
    tab.type("This person signs for them", "Hana (Manager, Export)")
    tab.click("Appoint")
    expect tab.texts(css("tbody .name")) == ["Hana", "Almaz"]
    expect column_texts(tab, 3) == ["1 Mar 2027 onward"] and column_texts(tab, 4) == ["Not needed"]
    expect latest_change(almaz.client) == "Appointed Hana as stand-in for Almaz, 1 Mar 2027 onward"

    for step in ["Remove Hana as stand-in for Almaz", "Remove"] { tab.click(step) }
    expect tab.is_visible("No stand-ins have been appointed.")
  })
}

test "an appointment that's backward, over already or a repeat is explained" {
  play(() => {
    ((almaz, hana), secretary) = (director_and_manager(), as_secretary())
    expect secretary.send(appointing(hana, almaz, 5, 4)) fails e
      and e.message == "The last day can't be before the first."
    too_late = Server.stand_ins.appoint(hana.id, almaz.id, date("2027-02-01"), date("2027-02-28"))
    expect secretary.send(too_late) fails e and e.message == "That day has already passed."

    secretary.send(appointing(hana, almaz, 5, 9))
    for first in [1, 9] {
      expect secretary.send(appointing(hana, almaz, first)) fails e
        and e.message.contains("already stand in")
    }

    secretary.send(appointing(hana, almaz, 10))
  })
}

test "a director can't appoint or remove their own stand-in" with test_tabs {
  play(() => {
    (almaz, hana) = director_and_manager()
    expect almaz.client.send(appointing(hana, almaz)) fails e and e.kind is :forbidden
    as_secretary().send(appointing(hana, almaz))
    id = copy almaz.client.send(Server.stand_ins.list())[0].id
    expect almaz.client.send(Server.stand_ins.remove(id)) fails e and e.kind is :forbidden
    tab = almaz.client.open_tab("/stand-ins")
    expect not tab.is_visible("Appoint a stand-in")
      and not tab.is_visible("Remove Hana as stand-in for Almaz")
  })
}

test "an appointment ends if either person leaves, or the colleague loses their authority" {
  play(() => {
    ((almaz, hana), secretary) = (director_and_manager(), as_secretary())
    secretary.send(appointing(hana, almaz))
    match each("Hana leaves", "Almaz leaves", "Almaz steps down") {
      "Hana leaves" => secretary.send(Server.people.set_disabled(hana.id, true))
      "Almaz leaves" => secretary.send(Server.people.set_disabled(almaz.id, true))
      else => set_authority(secretary, almaz.id, none)
    }

    expect secretary.send(Server.stand_ins.list()).is_empty()
    expect secretary.send(appointing(hana, almaz)) fails e and e.kind is :invalid
  })
}

test "the list says what each appointment amounts to today" with test_tabs {
  play(() => {
    (almaz, hana) = director_and_manager()
    as_secretary().send(appointing(hana, almaz, 2, 4))
    almaz.client.send(going_away(3, 9))
    hana.client.send(going_away(4, 4))
    for status in ["Not started", "Not needed", "Standing in", "Both are away", "Ended"] {
      tab = as_secretary().open_tab("/stand-ins")
      expect column_texts(tab, 4) == [status]
      tab.close()
      wait(24h)
    }
  })
}

test "everyone sees which contract an appointment is for, however that's edited" with test_tabs {
  play(() => {
    Team { almaz, dawit, hana, selam } = set_up_stand_in()
    for person in [almaz, dawit, hana, selam] {
      expect appointed(person.client) == ["Dawit for Almaz, 10 Mar 2027: Hamburg"]
    }

    move_hamburg_to_bremen(hana.client)
    selam.client.send(appointing(selam, almaz, 10, 10))
    kill()
    start([])
    expect appointed(hana.client)
      == ["Dawit for Almaz, 10 Mar 2027: Bremen", "Selam for Almaz, 10 Mar 2027: None"]
  })
}
