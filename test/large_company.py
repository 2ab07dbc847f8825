#!/usr/bin/env python3
"""Asks the built server its heaviest questions, for a company far larger than the exporter."""
import datetime
import math
import time

from server import call, running

MANAGERS = 40
MORE_MANAGERS = 70
MOST_MANAGERS = 98  # With the director, that's as many as README.md allows for.
ABSENCES = 1000


def timed_call(export, **arguments):
    start = time.monotonic()
    result = call(export, **arguments)
    print(f"{export} took {time.monotonic() - start:.3f} s")
    return result


def hire_managers(numbers):
    """Everyone who has no authority yet is given some."""
    departments = call("departments/list")
    for number in numbers:
        call("people/invite", name=f"Manager {number}", email=f"manager{number}@example.com")

    for number, person in enumerate(call("directory/list")):
        was = person["details"]
        if "authority" in was:
            continue
        office = "manager" if was["name"].startswith("Manager") else "director"
        authority = {"office": office, "department_id": departments[number % 2]["id"]}
        call("directory/update", id=person["id"], change={"was": was, "now": {**was, "authority": authority}})


def set_up_company():
    """The secretary is the only director, and is away on every other day from 2100 on."""
    for name in ["Export", "Finance"]:
        call("departments/add", name=name)
    hire_managers(range(MANAGERS))

    three_managers = [{"office": "manager"}] * 3
    for rule in [
        {"band": {"from": "0.01", "to": "100"}, "places": three_managers},
        {"band": {"from": "100.01"}, "places": [{"office": "director"}]},
        # With two departments this can't be met, which takes a search the longest to find out.
        {"band": {"from": "100.01"}, "places": three_managers, "different_departments": True},
    ]:
        call("signing_rules/add", rule=rule)

    for number in range(ABSENCES):
        day = str(datetime.date(2100, 1, 1) + datetime.timedelta(days=2 * number))
        call("absences/add", details={"period": {"first": day, "last": day}, "note": ""})


def ask_questions():
    assert count_groups("100") == math.comb(MANAGERS, 3)

    plan = timed_call("planner/plan", amount="100.01", day="2100-01-01", limit=12)
    assert plan["answer"]["next_chance"] == "2100-01-02"

    assert len(timed_call("calendar/month", chosen="2100-01")["shortfalls"]) == 16

    always = {"first": "0000-01-01", "last": "9999-12-31"}
    assert len(timed_call("absences/preview", period=always)["shortfalls"]) == ABSENCES + 1


def ask_of_more_managers():
    """Neither more people nor more rules for the same people may use up a request's memory."""
    hire_managers(range(MANAGERS, MORE_MANAGERS))
    for last_place in [{}, {"office": "manager"}]:
        call("signing_rules/add", rule={"band": {"from": "1", "to": "1"}, "places": [{}, {}, last_place]})
    assert count_groups("1") == math.comb(MORE_MANAGERS, 3)

    hire_managers(range(MORE_MANAGERS, MOST_MANAGERS))
    assert count_groups("100") == math.comb(MOST_MANAGERS, 3)


def ask_of_left_over_stand_ins():
    """Ten contracts need the one stand-in, which takes a search of all their days to find out."""
    call("absences/add", details={"period": {"first": "2200-01-01", "last": "2200-01-31"}, "note": ""})
    details = {"title": "Lot", "amount": "200", "period": {"first": "2200-01-01", "last": "2200-01-31"}}
    for _ in range(11):
        call("contracts/add", details=details)
    saved = call("contracts/list")[0]["saved"]
    offer = call("offers/list", contract_id=saved["id"])["offers"][0]
    people = {"stand_in_id": offer["stand_in"]["id"], "holder_id": offer["holder"]["id"]}
    call("offers/choose", contract_id=saved["id"], day=offer["day"], **people)
    assert len(call("contracts/remove", seen=saved)["fate"]["needed_by"]) == 10
    assert timed_call("stand_ins/left_over") == []


def count_groups(amount):
    plan = timed_call("planner/plan", amount=amount, day="2100-01-01", limit=12)
    return plan["answer"]["by_size"][0]["count"]


with running():
    set_up_company()
    ask_questions()
    ask_of_more_managers()
    ask_of_left_over_stand_ins()
