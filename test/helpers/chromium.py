"""Drives Chromium for a script."""
import base64
import json
import os
import shutil
import subprocess
import sys
import tempfile
import time
from contextlib import contextmanager

from .server import cookies, server

BOTTOM = 1_000_000  # Scrolling this far gets to the end of any page.

# The page's clock runs from 09:00 on the day, plus `skipped` milliseconds.
CLOCK = """{
  const realNow = Date.now, offset = Date.UTC(2027, 2, 1, 9) - realNow()
  window.skipped = 0
  Date.now = () => realNow() + offset + window.skipped
}"""


class Tab:
    """A tab that's driven by the DevTools protocol."""

    def __init__(self, process):
        self.process, self.unread, self.session = process, b"", {}
        target = self.send("Target.createTarget", url="about:blank")
        self.session = self.send("Target.attachToTarget", flatten=True, **target)

    def send(self, method, **params):
        self.process.stdin.write(json.dumps({"id": 1, "method": method, "params": params, **self.session}).encode() + b"\0")
        while True:
            while b"\0" not in self.unread:
                more = self.process.stdout.read(1 << 16)
                assert more, "Chromium has stopped"
                self.unread += more
            line, self.unread = self.unread.split(b"\0", 1)
            if "id" in (reply := json.loads(line)):
                assert "result" in reply, reply
                return reply["result"]

    def run(self, script):
        return self.send("Runtime.evaluate", expression=script, awaitPromise=True, returnByValue=True)["result"].get("value")

    def wait_for(self, condition):
        deadline = time.monotonic() + 30
        while not self.run(f"Boolean({condition})"):
            assert time.monotonic() < deadline, f"timed out: {condition}"
            time.sleep(0.05)

    def press(self, label):
        self.run(f"[...document.querySelectorAll('button')].find(it => it.innerText == '{label}').click()")

    def resize(self, width, height, pixel_ratio=1):
        self.send("Emulation.setDeviceMetricsOverride", width=width, height=height, deviceScaleFactor=pixel_ratio, mobile=False)

    def scroll_to(self, top, left=0):
        self.run(f"scrollTo({left}, {top}); new Promise(requestAnimationFrame)")

    def follow_link(self, path):
        self.wait_for(f"document.querySelector('a[href=\"{path}\"]')")
        self.run(f"document.querySelector('a[href=\"{path}\"]').click()")

    def open(self, path, until):
        """Loads a page afresh, and waits for a condition that shows that its script has taken over."""
        self.run("window.isOld = true")
        self.send("Page.navigate", url=os.environ["URL"] + path)
        self.wait_for(f"!window.isOld && ({until})")

    def print_pdf(self, paper):
        width, height = paper  # in inches
        return base64.b64decode(self.send("Page.printToPDF", paperWidth=width, paperHeight=height)["data"])


@contextmanager
def tab_on_new_shop():
    """Starts the server with no data, and opens a tab as the foreman."""
    with tempfile.TemporaryDirectory(ignore_cleanup_errors=True) as folder:
        with server(f"{folder}/data"), signed_in_tab(f"{folder}/profile") as tab:
            yield tab


@contextmanager
def signed_in_tab(profile):
    """Opens a tab as the foreman. If there's no Chromium, it skips the script."""
    chromium = os.environ.get("CHROME_PATH") or shutil.which("chromium") or shutil.which("google-chrome")
    if not chromium:
        with open(os.environ["SKIP_FILE"], "w") as reason:
            reason.write("Chromium wasn't found")
        sys.exit()

    # Chromium reads the protocol from descriptor 3, and answers on 4. As root it has no sandbox.
    flags = ["--headless", "--remote-debugging-pipe", "--no-proxy-server", "--disable-background-networking"]
    flags += ["--no-sandbox"] if os.geteuid() == 0 else []
    command = ["sh", "-c", 'exec "$@" 3<&0 4>&1 >/dev/null 2>&1', "sh", chromium, f"--user-data-dir={profile}", *flags]
    process = subprocess.Popen(command, stdin=subprocess.PIPE, stdout=subprocess.PIPE, bufsize=0)
    try:
        tab = Tab(process)
        tab.send("Page.enable")
        tab.send("Emulation.setTimezoneOverride", timezoneId="UTC")
        tab.send("Emulation.setLocaleOverride", locale="en-US")
        tab.send("Page.addScriptToEvaluateOnNewDocument", source=CLOCK)
        for cookie in cookies:
            tab.send("Network.setCookie", name=cookie.name, value=cookie.value, url=os.environ["URL"], secure=cookie.secure)
        yield tab
    finally:
        process.terminate()
        process.wait()
