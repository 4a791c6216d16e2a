"""Starts the built server and calls it, for the scripts beside this file and in slow/."""
import contextlib
import http.cookiejar
import json
import os
import subprocess
import tempfile
import time
import urllib.request

LOGIN = {"email": "admin@example.com", "password": "a-long-test-password"}


class Server:
    """A server's process, and a client that keeps its cookies."""

    def __init__(self, process, url):
        self.process, self.url = process, url
        self.client = urllib.request.build_opener(
            urllib.request.ProxyHandler({}), urllib.request.HTTPCookieProcessor(http.cookiejar.CookieJar())
        )

    def call(self, export, **arguments):
        request = urllib.request.Request(
            f"{self.url}/_calls/{export}",
            json.dumps(arguments).encode(),
            {"content-type": "application/json", "origin": self.url},
        )
        with self.client.open(request, timeout=30) as reply:
            return json.loads(reply.read() or "null")

    def wait_until_ready(self):
        for _ in range(300):
            try:
                return self.client.open(f"{self.url}/healthz").close()
            except OSError:
                time.sleep(0.1)
        raise AssertionError("the server didn't start")


@contextlib.contextmanager
def running(program=None, port=None):
    """Gives a server with no data, whose `call` is signed in as the admin, and stops it afterward.

    The program and the port are those that `stet test --scripts` gives, unless others are passed.
    """
    program, port = program or os.environ["PROGRAM"], port or os.environ["PORT"]
    with tempfile.TemporaryDirectory() as data:
        settings = {"ADMIN_EMAIL": LOGIN["email"], "ADMIN_PASSWORD": LOGIN["password"], "PORT": str(port), "DATA": data}
        process = subprocess.Popen([program], env={**os.environ, **settings})
        try:
            server = Server(process, f"http://127.0.0.1:{port}")
            server.wait_until_ready()
            server.call("account/sign_in", **LOGIN)
            yield server
        finally:
            process.terminate()
            process.wait()
