#!/usr/bin/env python3
"""Times the screens that show contracts, with 30 people, 200 stranded contracts and years of absences."""
import datetime
import pathlib
import random
import re
import time

from server import PASSWORD, call, new_browser, running
from steps import choose, give_everyone_authority, offers_for, timed

PEOPLE = 30
CONTRACTS = 200
LEFT_OVER = 50
ABSENCES_EACH = 50
DAYS = 1500
rng = random.Random(1)


def day(number):
    return str(datetime.date(2100, 1, 1) + datetime.timedelta(days=number))


def period(first, last):
    return {"first": day(first), "last": day(last)}


def mailed_codes():
    return re.findall(r"/reset#(\w+)", pathlib.Path("server.log").read_text())


def invited(name):
    """Returns their browser, once they've signed in."""
    theirs, email, known = new_browser(), f"{name.replace(' ', '')}@example.com", len(mailed_codes())
    call("people/invite", name=name, email=email)
    for _ in range(1000):
        if len(mailed_codes()) > known:
            break
        time.sleep(0.01)
    call("reset/set_password", by=theirs, code=mailed_codes()[known], password=PASSWORD)
    call("account/sign_in", by=theirs, email=email, password=PASSWORD)
    return theirs


def set_up_company():
    """The secretary is the only director, and is away throughout. Returns one of the managers, who come and go."""
    for name in ["Export", "Finance"]:
        call("departments/add", name=name)
    managers = [invited(f"Manager {number}") for number in range(PEOPLE - 1)]
    give_everyone_authority()

    # Each of these only fails at its last place, which takes a search the longest to find out.
    manager, director = {"office": "manager"}, {"office": "director"}
    for rule in [
        {"band": {"from": "0.01", "to": "100"}, "places": [manager, manager, director]},
        {"band": {"from": "0.01"}, "places": [manager] * 3, "different_departments": True},
        {"band": {"from": "0.01"}, "places": [{}] * 3, "different_departments": True},
    ]:
        call("signing_rules/add", rule=rule)

    call("absences/add", details={"period": period(0, DAYS), "note": ""})
    gap = DAYS // ABSENCES_EACH
    for theirs in managers:
        for start in range(0, DAYS, gap):
            first = start + rng.randrange(gap - 10)
            details = {"period": period(first, first + rng.randrange(10)), "note": ""}
            call("absences/add", by=theirs, details=details)

    for number in range(CONTRACTS):
        days = period(7 * number, 7 * number + 30)
        call("contracts/add", details={"title": f"{number:x>100}", "amount": str(number + 1), "period": days})
    return managers[0]


def within_a_second(name):
    return timed(name, limit=1)


def look_at_screens():
    with within_a_second("the contracts"):
        listed = call("contracts/list")
    waiting, hopeless = {"stranded": [True, day(DAYS + 1)]}, {"stranded": [True, None]}
    assert [it["standing"] for it in listed] == [waiting] * 100 + [hopeless] * 100

    with within_a_second("the first screen"):
        call("planner/plan", amount="1", day=day(9), limit=12)
        call("calendar/ahead")
        call("contracts/list")
    with within_a_second("the calendar"):
        call("calendar/month", chosen="2100-02")
        call("contracts/list")

    [own] = call("absences/mine")
    with within_a_second("the preview"):
        assert len(call("absences/preview", period=period(0, DAYS), replacing=own["id"])["stranded"]) == 100
    with within_a_second("a saved absence"):
        assert call("absences/impact", id=own["id"])

    beyond_help, lowest = listed[-1]["saved"]["id"], listed[0]["saved"]["id"]
    with within_a_second("no offers"):
        assert offers_for(beyond_help) == []
    with within_a_second("the offers"):
        offer = offers_for(lowest)[0]
    with within_a_second("a choice"):
        choose(lowest, offer)
        call("contracts/list")


def remove_saved_contracts():
    """The first one's appointment goes. The second one's is needed by as many contracts again."""
    [first] = [it["saved"] for it in call("contracts/list") if it["saved"]["details"]["amount"] == "1.00"]
    with within_a_second("a removal"):
        assert call("contracts/remove", seen=first)["fate"] == "removed"

    second = call("contracts/list")[0]["saved"]
    offer = offers_for(second["id"])[0]
    with within_a_second("another choice"):
        choose(second["id"], offer)
    titles = [f"{number:ቡ>100}" for number in range(CONTRACTS)]
    for title in titles:
        call("contracts/add", details={**second["details"], "title": title})
    with within_a_second("a removal that others wait on"):
        assert sorted(call("contracts/remove", seen=second)["fate"]["needed_by"]) == sorted(titles)
    with within_a_second("the stand-ins"):
        assert len(call("stand_ins/list")) == 1
    with within_a_second("a stand-in who is still needed"):
        assert call("stand_ins/left_over") == []


def leave_stand_ins_over(owner):
    """Each is for a day on which another contract could first be signed, and that one has other cover."""
    [director] = [it["id"] for it in call("directory/list") if it["office"] == "Director"]
    for number in range(LEFT_OVER):
        details = {"title": "Dropped", "amount": "1", "period": period(40 + 7 * number, 40 + 7 * number)}
        call("contracts/add", by=owner, details=details)
        [saved] = [it["saved"] for it in call("contracts/list") if it["saved"]["details"]["title"] == "Dropped"]
        first, second = offers_for(saved["id"])[:2]
        choose(saved["id"], first)
        call("contracts/remove", by=owner, seen=saved)
        days = {"first": first["day"], "last": first["day"]}
        call("stand_ins/appoint", stand_in_id=second["stand_in"]["id"], holder_id=director, **days)
    with within_a_second("the stand-ins who are left over"):
        assert len(call("stand_ins/left_over")) == LEFT_OVER


with running():
    manager = set_up_company()
    look_at_screens()
    remove_saved_contracts()
    leave_stand_ins_over(manager)
