#!/usr/bin/env python3
"""Starts the built server on data that today's rules wouldn't let it write.

data/two_hanas.zip was saved by commit 1429a1c. In it, the first secretary has added the department
Export, and invited hana@example.com and girma@example.com, both as Hana.

data/chosen_offer.zip was saved by commit 3d47bdc. In it, the secretary is the only director, and has
chosen Dawit to stand in on 10 March 2100, to save the contract Hamburg.

data/odd_names.zip was saved by commit e1a793b. It has a person, a department and a contract for each
of ODD_NAMES. The people are only invited, at person0@example.com and so on.
"""
import pathlib
import shutil
import zipfile

from server import Refused, call, running
from steps import update_person

ODD_NAMES = ["\u202ezamlA", "Kebede\u0007", "\u3164", "---", "Almaz", "Al maz"]


def restore(name):
    shutil.rmtree("data", ignore_errors=True)
    zipfile.ZipFile(pathlib.Path(__file__).parent / f"data/{name}.zip").extractall("data")


def change(email, **details):
    [id] = [account["id"] for account in call("people/list") if account["email"] == email]
    [person] = [person for person in call("directory/list") if person["id"] == id]
    update_person(person, **details)


def is_taken(attempt):
    try:
        attempt()
    except Refused as refusal:
        return "400" in str(refusal) and "That name is taken" in str(refusal)
    return False


def tell_hanas_apart(email):
    [export] = call("departments/list")
    change(email, authority={"office": "manager", "department_id": export["id"]})
    call("people/invite", name="Hana", email=email)
    assert is_taken(lambda: change(email, name="HANA"))
    assert is_taken(lambda: call("people/invite", name="Hana", email="third@example.com"))

    change(email, name="Hana Girma")
    assert is_taken(lambda: change(email, name="Hana"))
    assert [(it["details"]["name"], it["office"]) for it in call("directory/list")] == [
        ("Company secretary", ""),
        ("Hana", ""),
        ("Hana Girma", "Manager"),
    ]


def rename_the_author():
    """The entry for Export was saved with no name, so it can only show today's."""
    change("secretary@example.com", name="Meron")
    assert [(it["text"], it["author"]) for it in call("history/list")] == [
        ("Renamed Company secretary to Meron", "Company secretary (now Meron)"),
        ("Added the department Export", "Meron"),
    ]


def remove_the_saved_contract():
    """Its appointment was saved for no contract, and so stays."""
    [contract], [appointment], changes = call("contracts/list"), call("stand_ins/list"), call("history/list")
    assert appointment["stand_in"] == "Dawit" and appointment["contract"] == "never_had_one"
    assert call("contracts/remove", seen=contract["saved"]) is None
    assert (call("contracts/list"), call("stand_ins/list"), call("history/list")) == ([], [appointment], changes)


def change_all_but_the_odd_names():
    departments = {it["name"]: it["id"] for it in call("departments/list")}
    for number, name in enumerate(ODD_NAMES):
        email = f"person{number}@example.com"
        change(email, authority={"office": "manager", "department_id": departments[name]})
        call("people/invite", name=name, email=email)
        call("departments/rename", id=departments[name], name={"was": name, "now": name})
    for contract in call("contracts/list"):
        was = contract["saved"]["details"]
        call("contracts/update", id=contract["saved"]["id"], change={"was": was, "now": {**was, "amount": "7"}})

    signers = [(it["details"]["name"], it["department"]) for it in call("directory/list") if it["office"]]
    assert sorted(signers) == sorted(zip(ODD_NAMES, ODD_NAMES))
    contracts = [it["saved"]["details"] for it in call("contracts/list")]
    assert sorted((it["title"], it["amount"]) for it in contracts) == sorted((it, "7.00") for it in ODD_NAMES)


def correct_the_odd_names():
    """Al maz shares her letters with Almaz already, but can't be given another name that has them."""
    for name in ["Almaz", "Al-maz"]:
        assert is_taken(lambda: change("person5@example.com", name=name))
    for number, name in [(0, "Zamla"), (1, "Kebede"), (2, "Hirut"), (3, "Yonas"), (5, "Almaz Bekele")]:
        change(f"person{number}@example.com", name=name)


restore("odd_names")
with running():
    change_all_but_the_odd_names()
    correct_the_odd_names()

restore("chosen_offer")
with running():
    remove_the_saved_contract()

restore("two_hanas")
with running():
    rename_the_author()
    assert call("contracts/list") == []

for either in ["hana@example.com", "girma@example.com"]:
    restore("two_hanas")
    with running():
        tell_hanas_apart(either)
