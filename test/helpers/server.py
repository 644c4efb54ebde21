"""Starts the built server for a script, and calls it as the foreman."""
import http.cookiejar
import json
import os
import subprocess
import urllib.request
import uuid
from contextlib import contextmanager
from decimal import Decimal

FOREMAN = {"email": "foreman@example.com", "password": "a-long-test-password"}

cookies = http.cookiejar.CookieJar()
browser = urllib.request.build_opener(
    urllib.request.HTTPCookieProcessor(cookies), urllib.request.ProxyHandler({})
)


def call(path, **arguments):
    request = urllib.request.Request(
        f"{os.environ['URL']}/_calls/{path}",
        json.dumps(arguments, default=float).encode(),
        {"Content-Type": "application/json", "Idempotency-Key": str(uuid.uuid4())},
    )
    with browser.open(request, timeout=60) as reply:
        return json.loads(reply.read() or "null", parse_float=Decimal)


@contextmanager
def server(folder):
    settings = {"DATA": folder, "ADMIN_EMAIL": FOREMAN["email"], "ADMIN_PASSWORD": FOREMAN["password"]}
    process = subprocess.Popen(
        os.environ["PROGRAM"], env=os.environ | settings, stdout=subprocess.PIPE, stderr=subprocess.DEVNULL
    )
    try:
        assert process.stdout.readline().startswith(b"ready"), "the server didn't start"
        call("account/sign_in", **FOREMAN)
        yield
    finally:
        process.kill()
        process.wait()
