#!/usr/bin/env python3
"""Times an entry against 1,000 bunched plates of 40 tips, which has to take under a second.

Filling the challenges takes some minutes, so the gate doesn't run this. After `stet build`:

    slow/bunched.py tmp/main
"""
import http.cookiejar
import json
import os
import random
import socket
import subprocess
import sys
import tempfile
import time
import urllib.request

MIDDLE = 30_000  # A bunch here is near itself whichever way the sheet is turned.
PLATE_COUNT = 1_000
FIGURE = {"sticks": [{"name": f"Leg {i}", "length": 1} for i in range(40)]}
LOGIN = {"email": "admin@example.com", "password": "a-long-test-password"}

with socket.create_server(("127.0.0.1", 0)) as unused:
    PORT = unused.getsockname()[1]
URL = f"http://127.0.0.1:{PORT}"

browser = urllib.request.build_opener(
    urllib.request.ProxyHandler({}), urllib.request.HTTPCookieProcessor(http.cookiejar.CookieJar())
)


def call(export, **arguments):
    request = urllib.request.Request(
        f"{URL}/_calls/{export}",
        json.dumps(arguments).encode(),
        {"content-type": "application/json", "origin": URL},
    )
    with browser.open(request, timeout=30) as reply:
        return json.loads(reply.read() or "null")


def wait_for_server():
    for _ in range(300):
        try:
            return browser.open(f"{URL}/healthz").close()
        except OSError:
            time.sleep(0.1)
    raise AssertionError("the server didn't start")


def scattered():
    """Each tip is near some of another plate's tips, and too far from the rest."""
    spots = random.sample(range(3_000**2), 40)
    return [(spot % 3_000 - 1_500, spot // 3_000 - 1_500) for spot in spots]


def with_last_tip_at(across):
    """Against a tighter bunch, only the very last tip is left with no partner."""
    return [(i % 7, i // 7) for i in range(39)] + [(across, 0)]


def check(title, arrangements):
    id = call("challenges/post", design={"title": title, "notes": "", "figure": FIGURE})
    slowest = 0
    for spots in arrangements:
        positions = [{"x": MIDDLE + x, "y": MIDDLE + y} for x, y in spots]
        start = time.monotonic()
        call("plates/enter", id=id, seen=FIGURE, entry={"positions": positions})
        slowest = max(slowest, time.monotonic() - start)
    print(f"{title}: the slowest entry took {slowest:.2f} s", flush=True)
    assert slowest < 1


def main():
    random.seed(1)
    wait_for_server()
    call("account/sign_in", **LOGIN)
    check("Scattered", [scattered() for _ in range(PLATE_COUNT + 1)])
    closing_in = [with_last_tip_at(1_190 - i) for i in range(PLATE_COUNT)]
    check("Each closer than the last", closing_in + [with_last_tip_at(10)])


settings = {"ADMIN_EMAIL": LOGIN["email"], "ADMIN_PASSWORD": LOGIN["password"], "PORT": str(PORT)}
with tempfile.TemporaryDirectory() as data:
    server = subprocess.Popen([sys.argv[1]], env={**os.environ, **settings, "DATA": data})
    try:
        main()
    finally:
        server.terminate()
        server.wait()
