"""Prints a screen of the built server in Chromium, and reads the sheets of the PDF back."""
import base64
import contextlib
import json
import os
import re
import shutil
import subprocess
import sys
import time
import zlib

from served import URL


class Printer:
    """Speaks the DevTools protocol, on the pipes that Chromium has as descriptors 3 and 4."""

    def __init__(self, process):
        self.process, self.calls, self.unread, self.session = process, 0, b"", {}
        tab = self.call("Target.createTarget", url="about:blank")
        self.session = self.call("Target.attachToTarget", targetId=tab["targetId"], flatten=True)

    def call(self, method, **params):
        self.calls += 1
        message = {"id": self.calls, "method": method, "params": params} | self.session
        self.process.stdin.write(json.dumps(message).encode() + b"\0")
        self.process.stdin.flush()
        while True:
            while b"\0" not in self.unread:
                more = self.process.stdout.read1()
                assert more, "Chromium has stopped"
                self.unread += more
            line, _, self.unread = self.unread.partition(b"\0")
            reply = json.loads(line)
            if reply.get("id") == self.calls:
                assert "result" in reply, reply
                return reply["result"]

    def open(self, person, path):
        """Waits until the screen has its map."""
        for cookie in person.cookies:
            self.call("Network.setCookie", name=cookie.name, value=cookie.value, url=URL)
        self.call("Page.navigate", url=URL + path)
        has_map = f"location.pathname == '{path}' && document.readyState == 'complete' && !!document.querySelector('[role=grid]')"
        for _ in range(300):
            if self.call("Runtime.evaluate", expression=has_map)["result"].get("value"):
                return
            time.sleep(0.1)
        raise AssertionError(f"{path} never showed a map")

    def pdf(self, inches, is_landscape):
        """The margins and the scale are the defaults."""
        printed = self.call("Page.printToPDF", paperWidth=inches[0], paperHeight=inches[1], landscape=is_landscape)
        return base64.b64decode(printed["data"])


@contextlib.contextmanager
def running_printer():
    chromium = next(filter(None, map(shutil.which, ("chromium", "chromium-browser", "google-chrome"))), None)
    if not chromium:
        with open(os.environ["SKIP_FILE"], "w") as reason:
            reason.write("Chromium isn't installed")
        sys.exit()
    flags = ["--headless", "--no-sandbox", "--no-proxy-server", "--remote-debugging-pipe", "--user-data-dir=chromium"]
    command = ["sh", "-c", 'exec "$@" 3<&0 4>&1 </dev/null >chromium.log 2>&1', "sh", chromium, *flags]
    process = subprocess.Popen(command, stdin=subprocess.PIPE, stdout=subprocess.PIPE)
    try:
        yield Printer(process)
    finally:
        process.terminate()
        process.wait()


def sheets(pdf):
    """Each sheet's pieces of text, in the order that they're drawn. This only reads Chromium's PDFs."""
    objects = dict(re.findall(rb"(?s)(\d+) 0 obj\n(.*?)\nendobj", pdf))

    def stream(key, owner):
        head, _, body = objects[re.search(key + rb" (\d+) 0 R", owner)[1]].partition(b"stream\n")
        return (zlib.decompressobj().decompress(body) if b"/FlateDecode" in head else body).decode("latin-1")

    def letters(font):
        table, found = stream(b"/ToUnicode", objects[font]).partition("endcodespacerange")[2], {}
        for first, last, letter in re.findall(r"(?m)^<(\w+)> (?:<(\w+)> )?<(\w+)>$", table):
            for step in range(int(last or first, 16) - int(first, 16) + 1):
                found[int(first, 16) + step] = "".join(chr(int(it, 16) + step) for it in re.findall("....", letter))
        return found

    def pieces(page):
        fonts = {name.decode(): letters(font) for name, font in re.findall(rb"/(F\d+) (\d+) 0 R", page)}
        for block in re.findall(r"(?s)BT\n(.*?)ET\n", stream(b"/Contents", page)):
            font = fonts[re.search(r"/(F\d+) ", block)[1]]
            glyphs = re.findall("....", "".join(re.findall(r"<(\w+)> Tj", block)))
            yield "".join(font[int(it, 16)] for it in glyphs)

    return [list(pieces(page)) for page in objects.values() if page.startswith(b"<</Type /Page\n")]
