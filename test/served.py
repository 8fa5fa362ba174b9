"""What the scripts share: starting the built server, and calling it as someone."""
import contextlib
import http.cookiejar
import json
import os
import re
import subprocess
import time
import urllib.error
import urllib.request

URL, PASSWORD = os.environ["URL"], "a-long-password"


class Person:
    def __init__(self):
        self.cookies = http.cookiejar.CookieJar()
        cookies = urllib.request.HTTPCookieProcessor(self.cookies)
        self.opener = urllib.request.build_opener(urllib.request.ProxyHandler({}), cookies)

    def call(self, name, /, **arguments):
        headers = {"content-type": "application/json", "origin": URL}
        request = urllib.request.Request(f"{URL}/_calls/{name}", json.dumps(arguments).encode(), headers)
        with self.opener.open(request, timeout=30) as reply:
            return json.load(reply)

    def refusal(self, name, /, **arguments):
        try:
            self.call(name, **arguments)
        except urllib.error.HTTPError as error:
            return json.load(error)["message"]
        raise AssertionError(f"{name} wasn't refused")


def wait_for_log(pattern):
    for _ in range(300):
        with open("log") as log:
            if found := re.search(pattern, log.read()):
                return found
        time.sleep(0.1)
    raise AssertionError(f"the server never logged {pattern}")


def signed_in(email):
    person = Person()
    person.call("account/sign_in", email=email, password=PASSWORD)
    return person


def invite(admin, name, role):
    email = f"{name.lower()}@example.com"
    admin.call("people/invite", name=name, email=email, role=role)
    Person().call("reset/set_password", code=wait_for_log(rf"(?s){email}.*?/reset#([\w-]+)")[1], password=PASSWORD)
    return signed_in(email)


@contextlib.contextmanager
def running_server():
    settings = {"ADMIN_EMAIL": "admin@example.com", "ADMIN_PASSWORD": PASSWORD, "SMTP": "log"}
    with open("log", "w") as log:
        server = subprocess.Popen([os.environ["PROGRAM"]], env=os.environ | settings, stdout=log, stderr=log)
    try:
        wait_for_log(r"ready \d+")
        yield
    finally:
        server.terminate()
        server.wait()


def change(column, row, was, now):
    return {"spot": {"column": column, "row": row}, "was": was, "now": now}


def joined(column, row, width, depth, exhibitor=None):
    """What each square of this booth holds."""
    booth = {"column": column, "row": row, "width": width, "depth": depth}
    return {"joined_booth": [booth, exhibitor]}
