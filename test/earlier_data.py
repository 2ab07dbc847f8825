#!/usr/bin/env python3
"""Starts the built server on data that today's rules wouldn't let it write.

data/two_hanas.zip was saved by commit 1429a1c. In it, the first secretary has added the department
Export, and invited hana@example.com and girma@example.com, both as Hana.

data/chosen_offer.zip was saved by commit 3d47bdc. In it, the secretary is the only director, and has
chosen Dawit to stand in on 10 March 2100, to save the contract Hamburg.
"""
import pathlib
import shutil
import zipfile

from server import Refused, call, running


def restore(name):
    shutil.rmtree("data", ignore_errors=True)
    zipfile.ZipFile(pathlib.Path(__file__).parent / f"data/{name}.zip").extractall("data")


def change(email, **details):
    [id] = [account["id"] for account in call("people/list") if account["email"] == email]
    [was] = [person["details"] for person in call("directory/list") if person["id"] == id]
    call("directory/update", id=id, change={"was": was, "now": {**was, **details}})


def is_taken(attempt):
    try:
        attempt()
    except Refused as refusal:
        return "400" in str(refusal) and "That name is taken" in str(refusal)
    return False


def tell_hanas_apart(email):
    [export] = call("departments/list")
    change(email, authority={"office": "manager", "department_id": export["id"]})
    call("people/invite", name="Hana", email=email)
    change(email, name="HANA")
    assert is_taken(lambda: call("people/invite", name="Hana", email="third@example.com"))

    change(email, name="Hana Girma")
    assert is_taken(lambda: change(email, name="Hana"))
    assert [(it["details"]["name"], it["office"]) for it in call("directory/list")] == [
        ("Company secretary", ""),
        ("Hana", ""),
        ("Hana Girma", "Manager"),
    ]


def rename_the_author():
    """The entry for Export was saved with no name, so it can only show today's."""
    change("secretary@example.com", name="Meron")
    assert [(it["text"], it["author"]) for it in call("history/list")] == [
        ("Renamed Company secretary to Meron", "Company secretary (now Meron)"),
        ("Added the department Export", "Meron"),
    ]


def remove_the_saved_contract():
    """Its appointment was saved for no contract, and so stays."""
    [contract], [appointment], changes = call("contracts/list"), call("stand_ins/list"), call("history/list")
    assert appointment["stand_in"] == "Dawit" and "contract_title" not in appointment
    assert not appointment["is_contract_removed"]
    assert call("contracts/remove", seen=contract["saved"]) is None
    assert (call("contracts/list"), call("stand_ins/list"), call("history/list")) == ([], [appointment], changes)


restore("chosen_offer")
with running():
    remove_the_saved_contract()

restore("two_hanas")
with running():
    rename_the_author()
    assert call("contracts/list") == []

for either in ["hana@example.com", "girma@example.com"]:
    restore("two_hanas")
    with running():
        tell_hanas_apart(either)
