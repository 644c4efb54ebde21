"""Drives Chromium for a script, and reads the PDFs that it prints."""
import base64
import json
import os
import re
import shutil
import subprocess
import sys
import time
import zlib
from contextlib import contextmanager

from built_server import cookies

PAPERS = {"A4": (8.27, 11.69), "Letter": (8.5, 11)}
BOTTOM = 1_000_000  # Scrolling this far gets to the end of any page.
FOOT = "document.querySelector('.sheet-foot')?.textContent.replace(/\\s/g, ' ')"

# The page's clock runs from 09:00 on the day, plus `skipped` milliseconds.
CLOCK = """{
  const realNow = Date.now, offset = Date.UTC(2027, 2, 1, 9) - realNow()
  window.skipped = 0
  Date.now = () => realNow() + offset + window.skipped
}"""


class Tab:
    """A tab that's driven by the DevTools protocol."""

    def __init__(self, process):
        self.process, self.unread, self.session = process, b"", {}
        target = self.send("Target.createTarget", url="about:blank")
        self.session = self.send("Target.attachToTarget", flatten=True, **target)

    def send(self, method, **params):
        self.process.stdin.write(json.dumps({"id": 1, "method": method, "params": params, **self.session}).encode() + b"\0")
        while True:
            while b"\0" not in self.unread:
                more = self.process.stdout.read(1 << 16)
                assert more, "Chromium has stopped"
                self.unread += more
            line, self.unread = self.unread.split(b"\0", 1)
            if "id" in (reply := json.loads(line)):
                assert "result" in reply, reply
                return reply["result"]

    def run(self, script):
        return self.send("Runtime.evaluate", expression=script, awaitPromise=True, returnByValue=True)["result"].get("value")

    def wait_for(self, condition):
        deadline = time.monotonic() + 30
        while not self.run(f"Boolean({condition})"):
            assert time.monotonic() < deadline, f"timed out: {condition}"
            time.sleep(0.05)

    def press(self, label):
        self.run(f"[...document.querySelectorAll('button')].find(it => it.innerText == '{label}').click()")

    def resize(self, width, height):
        self.send("Emulation.setDeviceMetricsOverride", width=width, height=height, deviceScaleFactor=1, mobile=False)

    def scroll_to(self, top, left=0):
        self.run(f"scrollTo({left}, {top}); new Promise(requestAnimationFrame)")

    def follow_link(self, path):
        self.wait_for(f"document.querySelector('a[href=\"{path}\"]')")
        self.run(f"document.querySelector('a[href=\"{path}\"]').click()")

    def open(self, path):
        self.run("window.isOld = true")
        self.send("Page.navigate", url=os.environ["URL"] + path)
        # The server draws the page first, by its own clock, and then the script takes over.
        self.wait_for(f"!window.isOld && {FOOT}?.includes('Mar 1, 2027, 9:00')")

    def open_part(self, part_id):
        self.open(f"/parts/{part_id}")

    def print(self, paper):
        width, height = paper  # in inches
        return read_sheets(base64.b64decode(self.send("Page.printToPDF", paperWidth=width, paperHeight=height)["data"]))


@contextmanager
def signed_in_tab(profile):
    """Opens a tab as the foreman. If there's no Chromium, it skips the script."""
    chromium = os.environ.get("CHROME_PATH") or shutil.which("chromium") or shutil.which("google-chrome")
    if not chromium:
        with open(os.environ["SKIP_FILE"], "w") as reason:
            reason.write("Chromium wasn't found")
        sys.exit()

    # Chromium reads the protocol from descriptor 3, and answers on 4. As root it has no sandbox.
    flags = ["--headless", "--remote-debugging-pipe", "--no-proxy-server", "--disable-background-networking"]
    flags += ["--no-sandbox"] if os.geteuid() == 0 else []
    command = ["sh", "-c", 'exec "$@" 3<&0 4>&1 >/dev/null 2>&1', "sh", chromium, f"--user-data-dir={profile}", *flags]
    process = subprocess.Popen(command, stdin=subprocess.PIPE, stdout=subprocess.PIPE, bufsize=0)
    try:
        tab = Tab(process)
        tab.send("Page.enable")
        tab.send("Emulation.setTimezoneOverride", timezoneId="UTC")
        tab.send("Emulation.setLocaleOverride", locale="en-US")
        tab.send("Page.addScriptToEvaluateOnNewDocument", source=CLOCK)
        for cookie in cookies:
            tab.send("Network.setCookie", name=cookie.name, value=cookie.value, url=os.environ["URL"], secure=cookie.secure)
        yield tab
    finally:
        process.terminate()
        process.wait()


class Sheet(str):
    """A sheet's text, with no spaces. `runs` has each piece of it, after its height above the paper's bottom edge, in pixels."""

    def __new__(cls, runs):
        sheet = super().__new__(cls, "".join(text for _, text in runs))
        sheet.runs = runs
        return sheet


def read_sheets(pdf):
    """Returns each sheet of a PDF from Chromium."""
    objects = {int(number): body for number, body in re.findall(rb"(?s)(\d+) 0 obj\n(.*?)\nendobj", pdf)}

    def follow(body, name):
        return objects[int(re.search(rb"/%s (\d+) 0 R" % name, body)[1])]

    def stream(body):
        head, data = body.split(b"stream\n", 1)
        return (zlib.decompressobj().decompress(data) if b"/FlateDecode" in head else data).decode("latin-1")

    def letters(font):
        table, found = stream(follow(font, b"ToUnicode")).split("endcodespacerange")[1], {}
        for first, last, text in re.findall(r"(?m)^<(\w+)>(?: <(\w+)>)? <(\w+)>$", table):
            *start, end = bytes.fromhex(text).decode("utf-16-be")
            for i, glyph in enumerate(range(int(first, 16), int(last or first, 16) + 1)):
                found[glyph] = "".join(start) + chr(ord(end) + i)
        return found

    def read(owner, contents, frame):
        runs, frames = [], [frame]  # Nothing is turned, so a frame is just a scale and a shift upward.
        for line in stream(contents).splitlines():
            scale, shift = frames[-1]
            match line.split():
                case ["q"]:
                    frames.append(frames[-1])
                case ["Q"]:
                    frames.pop()
                case [_, _, _, y_scale, _, y, "cm"]:
                    frames[-1] = (scale * float(y_scale), shift + scale * float(y))
                case [font, _, "Tf"]:
                    font_letters = letters(follow(owner, font[1:].encode()))
                case [*_, y, "Tm"]:
                    runs.append([round((shift + scale * float(y)) * 96 / 72), ""])
                case [*_, glyphs, "Tj"]:
                    runs[-1][1] += squeezed("".join(font_letters.get(int(it, 16), "") for it in re.findall(r"\w{4}", glyphs)))
                case [name, "Do"]:  # What's faded, as a disabled button is, is kept apart.
                    faded = follow(owner, name[1:].encode())
                    runs += read(faded, faded, frames[-1])
        return runs

    pages = [body for body in objects.values() if body.startswith(b"<</Type /Page\n")]
    return [Sheet(read(page, follow(page, b"Contents"), (1, 0))) for page in pages]


def squeezed(text):
    return "".join(text.split())
