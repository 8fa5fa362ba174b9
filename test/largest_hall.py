#!/usr/bin/env python3
"""Takes the largest hall through a review on the built server, with every square changed at once.

Then it sells each of that hall's booths, and the largest booth.
"""
from served import change, invite, joined, running_server, signed_in, wait_for_log

COLUMNS, ROWS = 26, 20


def square_at(column, row):
    """One aisle winds through the whole hall from an exit at A1, between rows of booths."""
    turn = COLUMNS - 1 if row % 4 == 1 else 0
    if (column, row) == (0, 0):
        return "exit"
    return "aisle" if row % 2 == 0 or column == turn else "free_booth"


def review_largest_hall(admin, officer):
    wanted = {"name": "Main", "columns": COLUMNS, "rows": ROWS, "walk_limit": 99, "layout": "bare"}
    hall = admin.call("halls/add", wanted=wanted)

    def seen():
        return {"hall_id": hall, "version": admin.call("halls/open", id=hall)["version"]}

    changes = [change(x, y, "aisle", square_at(x, y)) for y in range(ROWS) for x in range(COLUMNS)]
    admin.call("revisions/save", id=hall, changes=changes, ends_review=False)
    assert admin.refusal("revisions/send", seen=seen()).startswith("No exit is within 99 squares")

    exits = [change(13, row, "aisle", "exit") for row in (6, 12, 18)]
    admin.call("revisions/save", id=hall, changes=exits, ends_review=False)
    admin.call("revisions/send", seen=seen())
    officer.call("approvals/approve", seen=seen())
    [summary] = officer.call("halls/list")
    assert (summary["status"], summary["booths"]) == ("settled", 250), summary["booths"]
    return hall


def review_largest_booths(admin, officer):
    """Six islands of 6 by 6 are approved, and then all are split at once."""
    acme = invite(admin, "Acme", "exhibitor")
    [exhibitor] = admin.call("people/exhibitors")
    wanted = {"name": "Islands", "columns": COLUMNS, "rows": ROWS, "walk_limit": 99, "layout": "bare"}
    hall = admin.call("halls/add", wanted=wanted)

    def seen():
        return {"hall_id": hall, "version": admin.call("halls/open", id=hall)["version"]}

    islands = {
        (left + x, top + y): joined(left, top, 6, 6, exhibitor["id"])
        for left in (1, 10, 20) for top in (1, 14) for x in range(6) for y in range(6)
    }
    changes = [change(0, 0, "aisle", "exit")] + [change(*spot, "aisle", it) for spot, it in islands.items()]
    torn = admin.refusal("revisions/save", id=hall, changes=changes[:-1], ends_review=False)
    assert torn == "That would leave only part of U15–Z20. Nothing was saved.", torn
    for too_large in (joined(1, 1, 7, 1), joined(25, 19, 2, 2)):
        admin.refusal("revisions/save", id=hall, changes=[change(1, 1, "aisle", too_large)], ends_review=False)
    admin.call("revisions/save", id=hall, changes=changes, ends_review=False)
    admin.call("revisions/send", seen=seen())
    officer.call("approvals/approve", seen=seen())

    def strip(x, island):
        return joined(x, island["joined_booth"][0]["row"], 1, 6, exhibitor["id"])

    changes = [change(x, y, it, strip(x, it)) for (x, y), it in islands.items()]
    admin.call("revisions/save", id=hall, changes=changes, ends_review=False)
    admin.call("revisions/send", seen=seen())
    requests = acme.call("booths/open", id=hall)["requests"]
    assert [request["how"] for request in requests] == ["split"] * 6, requests
    for request in requests:
        acme.call("booths/consent", seen=request["question"])
    officer.call("approvals/approve", seen=seen())
    assert len(acme.call("booths/open", id=hall)["booths"]) == 36


def sell_every_booth(admin, officer, hall):
    """All 250 are sold during one review, which is then approved as the fire officer first saw it."""
    [buyer] = (exhibitor["id"] for exhibitor in admin.call("people/exhibitors"))

    def seen():
        return {"hall_id": hall, "version": admin.call("halls/open", id=hall)["version"]}

    admin.call("revisions/save", id=hall, changes=[change(12, 0, "aisle", "exit")], ends_review=False)
    admin.call("revisions/send", seen=seen())
    before = seen()
    spots = [(x, y) for y in range(ROWS) for x in range(COLUMNS) if square_at(x, y) == "free_booth"]
    for x, y in spots:
        admin.call("sales/sell", id=hall, booth={"column": x, "row": y, "width": 1, "depth": 1}, buyer=buyer)
    assert officer.call("plans/open", id=hall, number=None)["sales"] == 250
    officer.call("approvals/approve", seen=before)
    [summary] = (it for it in officer.call("halls/list") if it["id"] == hall)
    assert (summary["status"], summary["assigned_booths"]) == ("settled", 250), summary["status"]
    wait_for_log(r"In Main, Z20 has been sold to you")


def sell_largest_booth(admin, officer):
    [buyer] = (exhibitor["id"] for exhibitor in admin.call("people/exhibitors"))
    wanted = {"name": "Annex", "columns": COLUMNS, "rows": ROWS, "walk_limit": 99, "layout": "bare"}
    hall = admin.call("halls/add", wanted=wanted)
    island = joined(20, 14, 6, 6)
    changes = [change(20 + x, 14 + y, "aisle", island) for x in range(6) for y in range(6)]
    admin.call("revisions/save", id=hall, changes=changes + [change(0, 0, "aisle", "exit")], ends_review=False)
    for person, step in ((admin, "revisions/send"), (officer, "approvals/approve")):
        person.call(step, seen={"hall_id": hall, "version": admin.call("halls/open", id=hall)["version"]})

    sale = {"id": hall, "booth": island["joined_booth"][0], "buyer": buyer}
    admin.call("sales/sell", **sale)
    assert admin.refusal("sales/sell", **sale) == "U15–Z20 is no longer free."


with running_server():
    admin = signed_in("admin@example.com")
    officer = invite(admin, "Fay", "fire_officer")
    main = review_largest_hall(admin, officer)
    review_largest_booths(admin, officer)
    sell_every_booth(admin, officer, main)
    sell_largest_booth(admin, officer)
