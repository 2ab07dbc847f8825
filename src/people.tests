import test_tabs
import server/scenarios { Checkpoint, TestClient, anonymous, checkpoint, start, wait }
import ./account
import ./departments
import ./helpers/requests { latest_change }
import ./helpers/staff { as_secretary, email_of, id_of, invited, mailed_code, signed_in }
import ./history
import ./main { play }
import ./people
import ./reset

test "a secretary invites another, demotes them, and disables them" with scenarios, test_tabs {
  play(() => {
    (office, since) = (as_secretary().open_tab("/account"), checkpoint())
    office.click("People")
    office.click("Invite someone")
    office.type("Their name", "ann")
    office.type("Their email", "ann@example.com")
    office.click("Invite")
    anonymous().send(Server.reset.set_password(mailed_code("ann", since), "a-password"))

    ann = signed_in("ann")
    office.reload()
    for step in ["ann's account", "Make a secretary", "Make them one"] { office.click(step) }
    expect ann.send(Server.people.list()).size == 2
    expect latest_change(ann) == "Made ann a secretary"
    for step in ["ann's account", "Remove as secretary"] { office.click(step) }
    expect ann.send(Server.people.list()) fails e and e.kind is :forbidden
    expect latest_change(ann) == "Removed ann as secretary"
    for step in ["ann's account", "Mark as having left", "They've left"] { office.click(step) }
    expect ann.send(Server.people.list()) fails e and e.kind is :signed_out
  })
}

test "a secretary can disable another, even the first, but not themselves" with scenarios {
  play(() => {
    ((ann, ann_id), first) = (invited("ann", :secretary), as_secretary())
    ann.send(Server.people.set_disabled(id_of(ann, "secretary"), true))
    expect first.send(Server.people.list()) fails e and e.kind is :signed_out
    expect ann.send(Server.people.set_disabled(ann_id, true)) fails e and e.kind is :forbidden
  })
}

test "a later secretary from the server's settings goes in the history, once" with scenarios {
  play(() => {
    expect as_secretary().send(Server.history.list()).is_empty()
    for _ in 0..2 { start(["ADMIN_EMAIL=selam@example.com"]) }
    expect signed_in("selam").send(Server.history.list()).map(it => it.text)
      == ["Added another secretary from the server's settings"]
  })
}

test "a secretary who leaves and is let back in comes back as a member" with scenarios {
  play(() => {
    ((_, id), secretary) = (invited("ann", :secretary), as_secretary())
    for is_disabled in [true, false] { secretary.send(Server.people.set_disabled(id, is_disabled)) }
    expect signed_in("ann").send(Server.departments.add("Sales")) fails e and e.kind is :forbidden
    expect secretary.send(Server.history.list()).reversed().map(it => it.text) == [
      "Made ann a secretary",
      "Removed ann as secretary",
      "Marked ann as having left",
      "Let ann back in",
    ]
  })
}

test "letting back in someone who is back already doesn't take their role" with scenarios {
  play(() => {
    (ann, id) = invited("ann", :secretary)
    as_secretary().send(Server.people.set_disabled(id, false))
    expect ann.send(Server.account.me()).is_secretary
  })
}

test "a screen that's out of date can't make a secretary of someone who has left" with scenarios {
  play(() => {
    ((_, id), secretary) = (invited("ann"), as_secretary())
    secretary.send(Server.people.set_disabled(id, true))
    expect secretary.send(Server.people.set_role(id, :secretary)) fails e
      and e.message == "That person no longer works here."
  })
}

test "a refused invitation sends no mail, and leaves the first one's link working" with scenarios {
  play(() => {
    (secretary, since) = (as_secretary(), checkpoint())
    secretary.send(Server.people.invite("Biruk", email_of("Biruk")))
    code = mailed_code("Biruk", since)
    expect secretary.send(Server.people.invite("Yonas", email_of("Biruk"))) fails _
    wait(1m)
    expect mailed_code("Biruk", since) == code
    anonymous().send(Server.reset.set_password(code, "a-password"))
  })
}

test "an address that was invited as one person can't be invited as another" with scenarios {
  play(() => {
    secretary = as_secretary()
    for _ in 0..2 {
      secretary.send(Server.people.invite("Biruk", "yonas@example.com"))
    }

    address = each("yonas@example.com", "Yonas@Example.com")
    expect secretary.send(Server.people.invite("Yonas", address)) fails e
      and e.message.starts_with("That address has been invited as Biruk.")
    expect secretary.send(Server.people.list()).map(it => it.name) == ["Company secretary", "Biruk"]
  })
}

test "withdrawing an invitation is in the history just if it loses a secretary" with scenarios {
  play(() => {
    (selam, _) = invited("Selam", :secretary)
    for name in ["Zed", "Yonas"] { selam.send(Server.people.invite(name, email_of(name))) }
    zed_id = id_of(selam, "Zed")
    selam.send(Server.people.set_role(zed_id, :secretary))
    selam.send(Server.people.withdraw(zed_id))
    changes = selam.send(Server.history.list())
    expect changes[0].text == "Removed Zed as secretary" and changes[0].author == "Selam"

    selam.send(Server.people.withdraw(id_of(selam, "Yonas")))
    expect selam.send(Server.history.list()) == changes
  })
}

// ## Whatever is done to an account

type Step = invite | accept | promote | demote | disable | enable | withdraw | restart_as_admin
type Steps = List<Step> where it.size <= 8

// Any step may be refused.
fn take_step(secretary: TestClient, step: Step, since: Checkpoint) {
  account = secretary.send(Server.people.list()).first_where(it => it.name == "Zed")
  id = account?.id else "nobody"
  match step {
    :invite => _ = secretary.post_call(Server.people.invite("Zed", email_of("Zed")))
    :accept => if account?.is_invited == true {
      wait(1m)
      _ = anonymous().post_call(Server.reset.set_password(mailed_code("Zed", since), "a-password"))
    }
    :promote => _ = secretary.post_call(Server.people.set_role(id, :secretary))
    :demote => _ = secretary.post_call(Server.people.set_role(id, :member))
    :disable => _ = secretary.post_call(Server.people.set_disabled(id, true))
    :enable => _ = secretary.post_call(Server.people.set_disabled(id, false))
    :withdraw => _ = secretary.post_call(Server.people.withdraw(id))
    :restart_as_admin => if account is not none { start(["ADMIN_EMAIL={email_of("Zed")}"]) }
  }
}

test "the history has each gain and loss of the role, and no other" (steps: Steps) with scenarios {
  set_time_limit(120s)
  play(() => {
    (secretary, since) = (as_secretary(), checkpoint())
    var expected = List<Text>(), was_secretary = false
    for step in [Step.invite, :promote] + steps {
      take_step(secretary, step, since)
      is_secretary =
        secretary.send(Server.people.list()).any(it => it.name == "Zed" and it.role is :secretary)
      if is_secretary != was_secretary {
        expected.push(
          if is_secretary { "Made Zed a secretary" } else { "Removed Zed as secretary" }
        )
      }

      was_secretary = is_secretary
      texts = secretary.send(Server.history.list()).reversed().map(it => it.text)
      expect texts.filter(text => text.contains("secretary")) == expected
    }
  })
}
