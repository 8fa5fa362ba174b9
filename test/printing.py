#!/usr/bin/env python3
"""Prints the widest and the narrowest of the deepest halls, on each paper and both ways round."""
import itertools
import string

from printer import running_printer, sheets
from served import invite, running_server, signed_in

PAPERS = {"Letter": (8.5, 11), "A4": (8.27, 11.69)}


def approved_hall(admin, officer, name, columns, rows):
    wanted = {"name": name, "columns": columns, "rows": rows, "walk_limit": 99, "layout": "blocks"}
    hall = admin.call("halls/add", wanted=wanted)
    for person, step in ((admin, "revisions/send"), (officer, "approvals/approve")):
        person.call(step, seen={"hall_id": hall, "version": admin.call("halls/open", id=hall)["version"]})
    return hall


def check_printouts(printer, name, columns, rows, booths):
    """One sheet has the name, both rulers and then each booth's walk. What's cut off isn't in a PDF."""
    rulers = list(string.ascii_uppercase[:columns]) + [str(row + 1) for row in range(rows)]

    def has_all(sheet):
        starts = [i for i in range(len(sheet)) if sheet[i:i + len(rulers)] == rulers]
        return name in "".join(sheet) and starts and sum(map(str.isdigit, sheet)) >= rows + booths

    for (paper, inches), is_landscape in itertools.product(PAPERS.items(), (False, True)):
        printed = sheets(printer.pdf(inches, is_landscape))
        assert any(map(has_all, printed)), (name, paper, is_landscape, printed)


with running_server(), running_printer() as printer:
    admin = signed_in("admin@example.com")
    officer = invite(admin, "Fay", "fire_officer")
    for name, columns, rows in (("Main", 26, 20), ("Gallery", 4, 20)):
        hall = approved_hall(admin, officer, name, columns, rows)
        [booths] = (it["booths"] for it in admin.call("halls/list") if it["id"] == hall)
        printer.open(admin, f"/halls/{hall}/plan")
        check_printouts(printer, name, columns, rows, booths)
