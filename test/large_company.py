#!/usr/bin/env python3
"""Asks the built server its heaviest questions, for a company far larger than the exporter."""
import datetime
import math

from server import call, running
from steps import choose, give_everyone_authority, offers_for, timed

MANAGERS = 40
MORE_MANAGERS = 70
MOST_MANAGERS = 98  # With the director, that's as many as README.md allows for.
ABSENCES = 1000


def hire_managers(numbers):
    for number in numbers:
        call("people/invite", name=f"Manager {number}", email=f"manager{number}@example.com")
    give_everyone_authority()


def set_up_company():
    """The secretary is the only director, and is away on every other day from 2100 on."""
    for name in ["Export", "Finance"]:
        call("departments/add", name=name)
    hire_managers(range(MANAGERS))

    three_managers = [{"office": "manager"}] * 3
    for rule in [
        {"band": {"from": "0.01", "to": "100"}, "places": three_managers},
        {"band": {"from": "100.01"}, "places": [{"office": "director"}]},
        # With two departments this can't be met, which takes a search the longest to find out.
        {"band": {"from": "100.01"}, "places": three_managers, "different_departments": True},
    ]:
        call("signing_rules/add", rule=rule)

    for number in range(ABSENCES):
        day = str(datetime.date(2100, 1, 1) + datetime.timedelta(days=2 * number))
        call("absences/add", details={"period": {"first": day, "last": day}, "note": ""})


def ask_questions():
    assert count_groups("100") == math.comb(MANAGERS, 3)

    assert answer_for("100.01")["next_chance"] == "2100-01-02"

    with timed("the calendar"):
        assert len(call("calendar/month", chosen="2100-01")["shortfalls"]) == 16

    always = {"first": "0000-01-01", "last": "9999-12-31"}
    with timed("the preview"):
        assert len(call("absences/preview", period=always)["shortfalls"]) == ABSENCES + 1


def ask_of_more_managers():
    """Neither more people nor more rules for the same people may use up a request's memory."""
    hire_managers(range(MANAGERS, MORE_MANAGERS))
    for last_place in [{}, {"office": "manager"}]:
        call("signing_rules/add", rule={"band": {"from": "1", "to": "1"}, "places": [{}, {}, last_place]})
    assert count_groups("1") == math.comb(MORE_MANAGERS, 3)

    hire_managers(range(MORE_MANAGERS, MOST_MANAGERS))
    assert count_groups("100") == math.comb(MOST_MANAGERS, 3)


def ask_of_left_over_stand_ins():
    """Ten contracts need the one stand-in, which takes a search of all their days to find out."""
    call("absences/add", details={"period": {"first": "2200-01-01", "last": "2200-01-31"}, "note": ""})
    details = {"title": "Lot", "amount": "200", "period": {"first": "2200-01-01", "last": "2200-01-31"}}
    for _ in range(11):
        call("contracts/add", details=details)
    saved = call("contracts/list")[0]["saved"]
    choose(saved["id"], offers_for(saved["id"])[0])
    assert len(call("contracts/remove", seen=saved)["fate"]["needed_by"]) == 10
    with timed("a stand-in who is still needed"):
        assert call("stand_ins/left_over") == []


def answer_for(amount):
    with timed(f"the answer for ${amount}"):
        return call("planner/plan", amount=amount, day="2100-01-01", limit=12)["answer"]


def count_groups(amount):
    return answer_for(amount)["by_size"][0]["count"]


with running():
    set_up_company()
    ask_questions()
    ask_of_more_managers()
    ask_of_left_over_stand_ins()
