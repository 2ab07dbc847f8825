"""The steps that several scripts take on a running server."""
import contextlib
import math
import time

from server import call


def update_person(person, **details):
    """`person` is a row of directory/list."""
    was = person["details"]
    call("directory/update", id=person["id"], change={"was": was, "now": {**was, **details}})


def give_everyone_authority():
    """Whoever has none yet becomes a manager if their name says so, or else a director, in each department by turns."""
    departments = call("departments/list")
    for number, person in enumerate(call("directory/list")):
        if "authority" not in person["details"]:
            office = "manager" if person["details"]["name"].startswith("Manager") else "director"
            department = departments[number % len(departments)]
            update_person(person, authority={"office": office, "department_id": department["id"]})


def offers_for(contract_id):
    return call("offers/list", contract_id=contract_id)["offers"]


def choose(contract_id, offer):
    people = {"stand_in_id": offer["stand_in"]["id"], "holder_id": offer["holder"]["id"]}
    call("offers/choose", contract_id=contract_id, day=offer["day"], **people)


@contextlib.contextmanager
def timed(name, limit=math.inf):
    """Prints how many seconds its block took, and fails if that reaches the limit."""
    start = time.monotonic()
    yield
    seconds = time.monotonic() - start
    print(f"{name} took {seconds:.3f} s")
    assert seconds < limit
