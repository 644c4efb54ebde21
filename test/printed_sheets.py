#!/usr/bin/env python3
"""Has Chromium print parts as PDFs, and reads each sheet. A scene can't, since it has no sheets."""
import base64
import json
import os
import re
import shutil
import subprocess
import sys
import tempfile
import time
import zlib
from contextlib import contextmanager

from built_server import call, cookies, server

PAPERS = {"A4": (8.27, 11.69), "Letter": (8.5, 11)}
DECK = {"legs": [12, 25, 40, 25] * 4 + [12, 25, 40, 300], "folds": ["up"] * 19}
FOOT = "document.querySelector('.sheet-foot')?.textContent.replace(/\\s/g, ' ')"

# The page's clock runs from 09:00 on the day, plus `skipped` milliseconds.
CLOCK = """{
  const realNow = Date.now, offset = Date.UTC(2027, 2, 1, 9) - realNow()
  window.skipped = 0
  Date.now = () => realNow() + offset + window.skipped
}"""


class Tab:
    """A tab that's driven by the DevTools protocol."""

    def __init__(self, process):
        self.process, self.unread, self.session = process, b"", {}
        target = self.send("Target.createTarget", url="about:blank")
        self.session = self.send("Target.attachToTarget", flatten=True, **target)

    def send(self, method, **params):
        self.process.stdin.write(json.dumps({"id": 1, "method": method, "params": params, **self.session}).encode() + b"\0")
        while True:
            while b"\0" not in self.unread:
                more = self.process.stdout.read(1 << 16)
                assert more, "Chromium has stopped"
                self.unread += more
            line, self.unread = self.unread.split(b"\0", 1)
            if "id" in (reply := json.loads(line)):
                assert "result" in reply, reply
                return reply["result"]

    def run(self, script):
        return self.send("Runtime.evaluate", expression=script, awaitPromise=True)["result"].get("value")

    def wait_for(self, condition):
        deadline = time.monotonic() + 30
        while not self.run(condition):
            assert time.monotonic() < deadline, f"timed out: {condition}"
            time.sleep(0.05)

    def open_part(self, part_id):
        self.send("Page.navigate", url=f"{os.environ['URL']}/parts/{part_id}")
        # The server draws the page first, by its own clock, and then the script takes over.
        self.wait_for(f"location.href.endsWith('{part_id}') && {FOOT}?.includes('Mar 1, 2027, 9:00')")

    def print(self, paper):
        width, height = PAPERS[paper]
        return read_sheets(base64.b64decode(self.send("Page.printToPDF", paperWidth=width, paperHeight=height)["data"]))


@contextmanager
def signed_in_tab(chromium, profile):
    # Chromium reads the protocol from descriptor 3, and answers on 4. As root it has no sandbox.
    flags = ["--headless", "--remote-debugging-pipe", "--no-proxy-server", "--disable-background-networking"]
    flags += ["--no-sandbox"] if os.geteuid() == 0 else []
    command = ["sh", "-c", 'exec "$@" 3<&0 4>&1 >/dev/null 2>&1', "sh", chromium, f"--user-data-dir={profile}", *flags]
    process = subprocess.Popen(command, stdin=subprocess.PIPE, stdout=subprocess.PIPE, bufsize=0)
    try:
        tab = Tab(process)
        tab.send("Page.enable")
        tab.send("Emulation.setTimezoneOverride", timezoneId="UTC")
        tab.send("Emulation.setLocaleOverride", locale="en-US")
        tab.send("Page.addScriptToEvaluateOnNewDocument", source=CLOCK)
        for cookie in cookies:
            tab.send("Network.setCookie", name=cookie.name, value=cookie.value, url=os.environ["URL"], secure=cookie.secure)
        yield tab
    finally:
        process.terminate()
        process.wait()


def read_sheets(pdf):
    """Returns the text of each sheet of a PDF from Chromium, with no spaces."""
    objects = {int(number): body for number, body in re.findall(rb"(?s)(\d+) 0 obj\n(.*?)\nendobj", pdf)}

    def follow(body, name):
        return objects[int(re.search(rb"/%s (\d+) 0 R" % name, body)[1])]

    def stream(body):
        return zlib.decompressobj().decompress(body.split(b"stream\n", 1)[1]).decode("latin-1")

    def letters(font):
        table, found = stream(follow(font, b"ToUnicode")).split("endcodespacerange")[1], {}
        for first, last, text in re.findall(r"(?m)^<(\w+)>(?: <(\w+)>)? <(\w+)>$", table):
            *start, end = bytes.fromhex(text).decode("utf-16-be")
            for i, glyph in enumerate(range(int(first, 16), int(last or first, 16) + 1)):
                found[glyph] = "".join(start) + chr(ord(end) + i)
        return found

    def read(page):
        text = ""
        for font, glyphs in re.findall(r"/(F\d+) [\d.]+ Tf|<(\w+)> Tj", stream(follow(page, b"Contents"))):
            if font:
                font_letters = letters(follow(page, font.encode()))
            text += "".join(font_letters.get(int(glyph, 16), "") for glyph in re.findall("....", glyphs))
        return squeezed(text)

    return [read(body) for body in objects.values() if body.startswith(b"<</Type /Page\n")]


def squeezed(text):
    return "".join(text.split())


def add_steel(tooling="V12 die"):
    spec = {"metal": "Steel", "thickness": 1.5, "unit": "mm", "tooling": tooling}
    setup_id = call("setups/add", details={"spec": spec})
    for leg_b in [52.62, 52.70, 52.58, 52.65, 52.66]:
        call("strips/report", setup_id=setup_id, seen=spec, measured={"flat": 100, "leg_a": 50, "leg_b": leg_b})
    return setup_id


def check_deck(tab, setup_id):
    tab.open_part(call("parts/save", setup_id=setup_id, profile=DECK, name="Deck 7"))
    tab.run("skipped = 150 * 60_000")
    for paper in PAPERS:
        sheets = tab.print(paper)
        lines = re.findall(r"Bend(\d+),up([\d.]+)mm", "".join(sheets))
        assert [int(number) for number, _ in lines] == list(range(1, 20)), sheets
        assert (lines[0][1], lines[-1][1]) == ("10.68", "435.98") and "734.65mm" in sheets[0], sheets
        assert len(sheets) > 1 and all("Deck7" in sheet for sheet in sheets), sheets
        assert "Mar1,2027,11:30AM" in sheets[0], sheets


def check_every_size(tab, setup_id):
    """Wherever the sheets break, each one says what it's of and when, and no bend line is lost."""
    for count in range(2, 21):
        name = f"Part {count}".ljust(80, "W") if count % 2 else f"Part {count}"
        profile = {"legs": [50] * count, "folds": ["up"] * (count - 1)}
        tab.open_part(call("parts/save", setup_id=setup_id, profile=profile, name=name))
        for minute, paper in enumerate(PAPERS, start=10):
            tab.run(f"skipped = {minute} * 60_000")
            sheets = tab.print(paper)
            assert all(squeezed(f"{name} Printed Mar 1, 2027, 9:{minute} AM") in sheet for sheet in sheets), sheets
            assert len(re.findall(r"Bend\d+,up[\d.]+mm", "".join(sheets))) == count - 1, sheets
            assert "Cuttheflatto" in sheets[0] and "Bend" in sheets[-1], sheets


def check_other_tooling(tab, setup_id):
    """The screen has a row for each of many other dies, and the sheets are as they were without them."""
    part_id = call("parts/save", setup_id=setup_id, profile=DECK, name="Deck 8")
    tab.open_part(part_id)
    without = [re.sub(r"Printed.*?AM", "", sheet) for sheet in tab.print("A4")]
    for size in range(300, 100, -1):
        add_steel(f"V{size} die")
    tab.wait_for("document.querySelectorAll('.other-tooling tbody tr').length == 200")
    tab.wait_for("[...document.querySelectorAll('.other-tooling tbody tr')].every(it => it.innerText.includes('734.65 mm'))")
    assert [re.sub(r"Printed.*?AM", "", sheet) for sheet in tab.print("A4")] == without


def check_print_button(tab):
    """A browser may print before `print()` returns, which leaves the page no turn to redraw."""
    tab.run(f"window.print = () => {{ dispatchEvent(new Event('beforeprint')); window.printed = {FOOT} }}")
    tab.run("skipped = 180 * 60_000; [...document.querySelectorAll('button')].find(it => it.innerText == 'Print').click()")
    tab.wait_for("window.printed")
    assert tab.run("printed").endswith("Mar 1, 2027, 12:00 PM"), tab.run("printed")


chromium = os.environ.get("CHROME_PATH") or shutil.which("chromium") or shutil.which("google-chrome")
if not chromium:
    with open(os.environ["SKIP_FILE"], "w") as reason:
        reason.write("Chromium wasn't found")
    sys.exit()

with tempfile.TemporaryDirectory(ignore_cleanup_errors=True) as folder:
    with server(f"{folder}/data"), signed_in_tab(chromium, f"{folder}/profile") as tab:
        steel_id = add_steel()
        check_every_size(tab, steel_id)
        check_deck(tab, steel_id)
        check_print_button(tab)
        check_other_tooling(tab, steel_id)
