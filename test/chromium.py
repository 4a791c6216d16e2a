"""Opens the built program in Chromium, for the scripts beside this file."""
import itertools
import json
import os
import shutil
import signal
import subprocess
import sys
import tempfile
import time

from server import LOGIN, running

CALL = """async (name, parameters) => {
  const headers = {"content-type": "application/json"}
  const reply = await fetch(`/_calls/${name}`, {method: "POST", headers, body: JSON.stringify(parameters)})
  if (!reply.ok) throw new Error(await reply.text())
  return JSON.parse(await reply.text() || "null")
}"""


class Tab:
    """Speaks the DevTools protocol, which Chromium reads from file 3 and writes to file 4."""

    def __init__(self, chromium, url):
        self.url = url
        self.chromium, self.ids, self.session, self.unread = chromium, itertools.count(1), {}, b""
        target = self.send("Target.createTarget", url="about:blank")
        self.session = self.send("Target.attachToTarget", **target, flatten=True)

    def send(self, method, **params):
        message = {"id": next(self.ids), "method": method, "params": params, **self.session}
        self.chromium.stdin.write(json.dumps(message).encode() + b"\0")
        self.chromium.stdin.flush()
        while True:
            while b"\0" not in self.unread:
                more = self.chromium.stdout.read1()
                assert more, "Chromium has stopped"
                self.unread += more
            text, self.unread = self.unread.split(b"\0", 1)
            reply = json.loads(text)
            if reply.get("id") == message["id"]:
                assert "result" in reply, reply
                return reply["result"]

    def run(self, function, *arguments):
        expression = f"({function})(...{json.dumps(arguments)})"
        reply = self.send("Runtime.evaluate", expression=expression, awaitPromise=True, returnByValue=True)
        assert "exceptionDetails" not in reply, reply
        return reply["result"].get("value")

    def visit(self, path):
        self.send("Page.navigate", url=self.url + path)
        while self.run("() => [location.href, document.readyState]") != [self.url + path, "complete"]:
            time.sleep(0.05)


def run(main):
    """Calls `main` with the server, and a tab in which the admin has loaded the starting challenges."""
    binary = os.environ.get("CHROME") or shutil.which("chromium") or shutil.which("google-chrome")
    if not binary:
        with open(os.environ["SKIP_FILE"], "w") as reason:
            reason.write("Chromium wasn't found")
        sys.exit()

    with running() as server, tempfile.TemporaryDirectory(ignore_cleanup_errors=True) as profile:
        # Chromium has no sandbox when it's run by root, and it opens nothing here but this app.
        flags = ["--headless", "--remote-debugging-pipe", "--no-proxy-server", f"--user-data-dir={profile}"]
        flags += ["--no-sandbox"] if os.geteuid() == 0 else []
        chromium = subprocess.Popen(
            ["sh", "-c", 'exec "$@" 3<&0 4>&1 >/dev/null 2>&1', "sh", binary, *flags],
            stdin=subprocess.PIPE,
            stdout=subprocess.PIPE,
        )
        try:
            signal.signal(signal.SIGALRM, lambda *_: sys.exit("the page never answered"))
            signal.alarm(180)
            tab = Tab(chromium, server.url)
            tab.visit("/")
            tab.run(CALL, "account/sign_in", LOGIN)
            tab.run(CALL, "challenges/load_starters", {})
            main(tab, server)
        finally:
            chromium.terminate()
            chromium.wait()
