#!/usr/bin/env python3
"""Times Tighten on the built page, in Chromium.

The scenes have a simulated clock and no real worker, so they can't tell how long a member waits.
"""
import itertools
import json
import os
import random
import shutil
import signal
import subprocess
import sys
import tempfile
import time
import urllib.request

URL = os.environ["URL"].rstrip("/")
LOGIN = {"email": "admin@example.com", "password": "a-long-test-password"}
STARTERS = ["crane", "starfish", "lizard", "dragonfly", "scorpion", "stag_beetle"]
GUIDES = [("", "off"), ("", "diagonal"), ("16", "off"), ("32", "book")]

# Presses the button, and gives the report and how many seconds it took to be shown.
PRESS = """async (grid, mirror) => {
  const pause = () => new Promise(resume => setTimeout(resume, 5))
  const report = () => document.querySelector(".tighten p")?.textContent
  while (report() === undefined) await pause()
  document.querySelector("[aria-label='Start over']").click()
  for (const [label, value] of [["Grid", grid], ["Mirror", mirror]]) {
    const select = document.querySelector(`select[aria-label=${label}]`)
    if (!select) continue
    select.value = value
    select.dispatchEvent(new Event("change", {bubbles: true}))
    await pause()
  }
  const start = performance.now()
  document.querySelector(".tighten button").click()
  do await pause(); while (["", "Tightening…"].includes(report()))
  return [report(), (performance.now() - start) / 1000]
}"""

CALL = """async (name, parameters) => {
  const headers = {"content-type": "application/json"}
  const reply = await fetch(`/_calls/${name}`, {method: "POST", headers, body: JSON.stringify(parameters)})
  if (!reply.ok) throw new Error(await reply.text())
  return JSON.parse(await reply.text() || "null")
}"""


class Tab:
    """Speaks the DevTools protocol, which Chromium reads from file 3 and writes to file 4."""

    def __init__(self, chromium):
        self.chromium, self.ids, self.session, self.unread = chromium, itertools.count(1), {}, b""
        target = self.send("Target.createTarget", url="about:blank")
        self.session = self.send("Target.attachToTarget", **target, flatten=True)

    def send(self, method, **params):
        message = {"id": next(self.ids), "method": method, "params": params, **self.session}
        self.chromium.stdin.write(json.dumps(message).encode() + b"\0")
        self.chromium.stdin.flush()
        while True:
            while b"\0" not in self.unread:
                more = self.chromium.stdout.read1()
                assert more, "Chromium has stopped"
                self.unread += more
            text, self.unread = self.unread.split(b"\0", 1)
            reply = json.loads(text)
            if reply.get("id") == message["id"]:
                assert "result" in reply, reply
                return reply["result"]

    def run(self, function, *arguments):
        expression = f"({function})(...{json.dumps(arguments)})"
        reply = self.send("Runtime.evaluate", expression=expression, awaitPromise=True, returnByValue=True)
        assert "exceptionDetails" not in reply, reply
        return reply["result"].get("value")

    def visit(self, path):
        self.send("Page.navigate", url=URL + path)
        while self.run("() => [location.href, document.readyState]") != [URL + path, "complete"]:
            time.sleep(0.05)


def wait_for_server():
    direct = urllib.request.build_opener(urllib.request.ProxyHandler({}))
    for _ in range(300):
        try:
            return direct.open(f"{URL}/healthz").close()
        except OSError:
            time.sleep(0.1)
    raise AssertionError("the server didn't start")


def post_forty(tab, lengths, heading_step):
    sticks = [
        {"name": f"{['Left', 'Right'][i % 2]} {i // 2}", "length": random.choice(lengths), "heading": i * heading_step}
        for i in range(40)
    ]
    return tab.run(CALL, "challenges/post", {"design": {"title": "Urchin", "notes": "", "figure": {"sticks": sticks}}})


def check(tab, challenge, limit):
    tab.visit(f"/challenges/{challenge}/arrange")
    presses = [tab.run(PRESS, grid, mirror) for grid, mirror in GUIDES]
    print(challenge, *(f"{seconds:.2f} s" for _, seconds in presses))
    assert all(report.startswith("Tightened from") and seconds < limit for report, seconds in presses), presses


def main(tab, server):
    signal.signal(signal.SIGALRM, lambda *_: sys.exit("the page never answered"))
    signal.alarm(180)
    random.seed(1)
    wait_for_server()
    tab.visit("/")
    tab.run(CALL, "account/sign_in", LOGIN)
    tab.run(CALL, "challenges/load_starters", {})
    for starter in STARTERS:
        check(tab, starter, limit=1)

    # These open as a ring, a heap on one spot, a ragged ring, and a line.
    for lengths, heading_step in [([1], 9), ([1], 0), ([1, 1.3, 2, 2.7], 9), ([0.1, 1, 3, 50], 0)]:
        check(tab, post_forty(tab, lengths, heading_step), limit=5)

    # It works in a worker, or on the page's own thread if it can't fetch the worker's script.
    assert any(target["type"] == "worker" for target in tab.send("Target.getTargets")["targetInfos"])
    tab.visit("/challenges/lizard/arrange")
    tab.send("Network.clearBrowserCache")
    server.kill()
    report, seconds = tab.run(PRESS, "", "off")
    assert report.startswith("Tightened from") and seconds < 1, (report, seconds)


binary = os.environ.get("CHROME") or shutil.which("chromium") or shutil.which("google-chrome")
if not binary:
    with open(os.environ["SKIP_FILE"], "w") as reason:
        reason.write("Chromium wasn't found")
    sys.exit()

settings = {"ADMIN_EMAIL": LOGIN["email"], "ADMIN_PASSWORD": LOGIN["password"]}
with tempfile.TemporaryDirectory() as data, tempfile.TemporaryDirectory(ignore_cleanup_errors=True) as profile:
    # Chromium has no sandbox when it's run by root, and it opens nothing here but this app.
    flags = ["--headless", "--remote-debugging-pipe", "--no-proxy-server", f"--user-data-dir={profile}"]
    flags += ["--no-sandbox"] if os.geteuid() == 0 else []
    server = subprocess.Popen([os.environ["PROGRAM"]], env={**os.environ, **settings, "DATA": data})
    chromium = subprocess.Popen(
        ["sh", "-c", 'exec "$@" 3<&0 4>&1 >/dev/null 2>&1', "sh", binary, *flags],
        stdin=subprocess.PIPE,
        stdout=subprocess.PIPE,
    )
    try:
        main(Tab(chromium), server)
    finally:
        for process in [chromium, server]:
            process.terminate()
            process.wait()
