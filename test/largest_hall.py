#!/usr/bin/env python3
"""Takes the largest hall through a review on the built server, with every square changed at once."""
import http.cookiejar
import json
import os
import re
import subprocess
import time
import urllib.error
import urllib.request

URL, PASSWORD = os.environ["URL"], "a-long-password"
COLUMNS, ROWS = 26, 20


class Person:
    def __init__(self):
        cookies = urllib.request.HTTPCookieProcessor(http.cookiejar.CookieJar())
        self.opener = urllib.request.build_opener(urllib.request.ProxyHandler({}), cookies)

    def call(self, name, /, **arguments):
        headers = {"content-type": "application/json", "origin": URL}
        request = urllib.request.Request(f"{URL}/_calls/{name}", json.dumps(arguments).encode(), headers)
        with self.opener.open(request, timeout=30) as reply:
            return json.load(reply)

    def refusal(self, name, /, **arguments):
        try:
            self.call(name, **arguments)
        except urllib.error.HTTPError as error:
            return json.load(error)["message"]
        raise AssertionError(f"{name} wasn't refused")


def wait_for_log(pattern):
    for _ in range(300):
        with open("log") as log:
            if found := re.search(pattern, log.read()):
                return found
        time.sleep(0.1)
    raise AssertionError(f"the server never logged {pattern}")


def signed_in(email):
    person = Person()
    person.call("account/sign_in", email=email, password=PASSWORD)
    return person


def invite_fire_officer(admin):
    admin.call("people/invite", name="Fay", email="fay@example.com", role="fire_officer")
    Person().call("reset/set_password", code=wait_for_log(r"/reset#([\w-]+)")[1], password=PASSWORD)
    return signed_in("fay@example.com")


def square_at(column, row):
    """One aisle winds through the whole hall from an exit at A1, between rows of booths."""
    turn = COLUMNS - 1 if row % 4 == 1 else 0
    if (column, row) == (0, 0):
        return "exit"
    return "aisle" if row % 2 == 0 or column == turn else "free_booth"


def review_largest_hall():
    admin = signed_in("admin@example.com")
    officer = invite_fire_officer(admin)
    wanted = {"name": "Main", "columns": COLUMNS, "rows": ROWS, "walk_limit": 99, "layout": "bare"}
    hall = admin.call("halls/add", wanted=wanted)

    def seen():
        return {"hall_id": hall, "version": admin.call("halls/open", id=hall)["version"]}

    def change(column, row, was, now):
        return {"spot": {"column": column, "row": row}, "was": was, "now": now}

    changes = [change(x, y, "aisle", square_at(x, y)) for y in range(ROWS) for x in range(COLUMNS)]
    admin.call("revisions/save", id=hall, changes=changes, ends_review=False)
    assert admin.refusal("revisions/send", seen=seen()).startswith("No exit is within 99 squares")

    exits = [change(13, row, "aisle", "exit") for row in (6, 12, 18)]
    admin.call("revisions/save", id=hall, changes=exits, ends_review=False)
    admin.call("revisions/send", seen=seen())
    officer.call("approvals/approve", seen=seen())
    [summary] = officer.call("halls/list")
    assert (summary["status"], summary["booths"]) == ("settled", 250), summary["booths"]


settings = {"ADMIN_EMAIL": "admin@example.com", "ADMIN_PASSWORD": PASSWORD, "SMTP": "log"}
with open("log", "w") as log:
    server = subprocess.Popen([os.environ["PROGRAM"]], env=os.environ | settings, stdout=log, stderr=log)
try:
    wait_for_log(r"ready \d+")
    review_largest_hall()
finally:
    server.terminate()
    server.wait()
