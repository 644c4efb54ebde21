"""Starts the built server for a script, and calls it as the foreman."""
import http.cookiejar
import json
import os
import subprocess
import urllib.request
import uuid
from contextlib import contextmanager
from decimal import Decimal

FOREMAN = {"email": "foreman@example.com", "password": "a-long-test-password"}

cookies = http.cookiejar.CookieJar()
browser = urllib.request.build_opener(
    urllib.request.HTTPCookieProcessor(cookies), urllib.request.ProxyHandler({})
)


def call(path, **arguments):
    request = urllib.request.Request(
        f"{os.environ['URL']}/_calls/{path}",
        json.dumps(arguments, default=float).encode(),
        {"Content-Type": "application/json", "Idempotency-Key": str(uuid.uuid4())},
    )
    with browser.open(request, timeout=60) as reply:
        return json.loads(reply.read() or "null", parse_float=Decimal)


@contextmanager
def server(folder):
    settings = {"DATA": folder, "ADMIN_EMAIL": FOREMAN["email"], "ADMIN_PASSWORD": FOREMAN["password"]}
    process = subprocess.Popen(
        os.environ["PROGRAM"], env=os.environ | settings, stdout=subprocess.PIPE, stderr=subprocess.DEVNULL
    )
    try:
        assert process.stdout.readline().startswith(b"ready"), "the server didn't start"
        call("account/sign_in", **FOREMAN)
        yield
    finally:
        process.kill()
        process.wait()


def steel(tooling):
    return {"metal": "Steel", "thickness": 1.5, "unit": "mm", "tooling": tooling}


def report(setup_id, leg_b, tooling="V12 die"):
    call("strips/report", setup_id=setup_id, seen=steel(tooling), measured={"flat": 100, "leg_a": 50, "leg_b": leg_b})


def add_steel(tooling="V12 die", legs_b=(52.62, 52.70, 52.58, 52.65, 52.66)):
    setup_id = call("setups/add", details={"spec": steel(tooling)})
    for leg_b in legs_b:
        report(setup_id, leg_b, tooling)
    return setup_id
