#!/usr/bin/env python3
"""Takes the largest hall through a review on the built server, with every square changed at once."""
from served import PASSWORD, Person, change, running_server, signed_in, wait_for_log

COLUMNS, ROWS = 26, 20


def invite_fire_officer(admin):
    admin.call("people/invite", name="Fay", email="fay@example.com", role="fire_officer")
    Person().call("reset/set_password", code=wait_for_log(r"/reset#([\w-]+)")[1], password=PASSWORD)
    return signed_in("fay@example.com")


def square_at(column, row):
    """One aisle winds through the whole hall from an exit at A1, between rows of booths."""
    turn = COLUMNS - 1 if row % 4 == 1 else 0
    if (column, row) == (0, 0):
        return "exit"
    return "aisle" if row % 2 == 0 or column == turn else "free_booth"


def review_largest_hall():
    admin = signed_in("admin@example.com")
    officer = invite_fire_officer(admin)
    wanted = {"name": "Main", "columns": COLUMNS, "rows": ROWS, "walk_limit": 99, "layout": "bare"}
    hall = admin.call("halls/add", wanted=wanted)

    def seen():
        return {"hall_id": hall, "version": admin.call("halls/open", id=hall)["version"]}

    changes = [change(x, y, "aisle", square_at(x, y)) for y in range(ROWS) for x in range(COLUMNS)]
    admin.call("revisions/save", id=hall, changes=changes, ends_review=False)
    assert admin.refusal("revisions/send", seen=seen()).startswith("No exit is within 99 squares")

    exits = [change(13, row, "aisle", "exit") for row in (6, 12, 18)]
    admin.call("revisions/save", id=hall, changes=exits, ends_review=False)
    admin.call("revisions/send", seen=seen())
    officer.call("approvals/approve", seen=seen())
    [summary] = officer.call("halls/list")
    assert (summary["status"], summary["booths"]) == ("settled", 250), summary["booths"]


with running_server():
    review_largest_hall()
