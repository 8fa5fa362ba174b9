#!/usr/bin/env python3
"""Starts the built server on data that was saved when every booth was one square.

before_joining.zip is the data folder of that release. In its hall, North, Acme is approved at C3,
D3, C4 and D4. A revision adds a free booth at E3, and Acme has objected for D3 and then consented.
"""
import os
import pathlib
import zipfile

from served import change, joined, running_server, signed_in

FOUR = [(2, 2), (3, 2), (2, 3), (3, 3)]
D3 = {"column": 3, "row": 2, "width": 1, "depth": 1}


def join_saved_booths():
    admin, officer, acme = (signed_in(f"{name}@example.com") for name in ("admin", "fay", "acme"))
    [summary] = admin.call("halls/list")
    hall = summary["id"]

    def seen():
        return {"hall_id": hall, "version": admin.call("halls/open", id=hall)["version"]}

    own = acme.call("booths/open", id=hall)
    assert own["booths"] == [D3 | {"column": x, "row": y} for x, y in FOUR], own["booths"]
    [request] = own["requests"]
    assert (request["question"]["booth"], request["question"]["verdict"]) == (D3, "consent"), request
    assert summary["status"] == "ready", summary["status"]
    events = [line["event"] for line in admin.call("history/of_hall", id=hall, before=None)["lines"]]
    assert events[:2] == [{"consented": D3}, {"objected": [D3, "Not yet."]}], events

    was, now = {"assigned_booth": own["exhibitor_id"]}, joined(2, 2, 2, 2, own["exhibitor_id"])
    changes = [change(x, y, was, now) for x, y in FOUR] + [change(4, 2, "free_booth", "aisle")]
    admin.call("revisions/save", id=hall, changes=changes, ends_review=True)
    assert admin.call("halls/open", id=hall)["replies"] == []

    admin.call("revisions/send", seen=seen())
    requests = acme.call("booths/open", id=hall)["requests"]
    assert [request["how"] for request in requests] == ["joined"] * 4, requests
    for request in requests:
        assert "consent for" in officer.refusal("approvals/approve", seen=seen())
        acme.call("booths/consent", seen=request["question"])
    officer.call("approvals/approve", seen=seen())
    assert acme.call("booths/open", id=hall)["booths"] == [now["joined_booth"][0]]
    approvals = officer.call("plans/open", id=hall, number=1)["approvals"]
    assert [approval["booths"] for approval in approvals] == [1, 4], approvals


os.umask(0o077)
zipfile.ZipFile(pathlib.Path(__file__).with_suffix(".zip")).extractall("data")
with running_server():
    join_saved_booths()
