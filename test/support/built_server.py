"""Starts the built server for a script, and calls it as the page would."""
import contextlib
import http.cookiejar
import json
import os
import subprocess
import time
import urllib.error
import urllib.request

URL = os.environ["URL"]
PASSWORD = "a-long-test-password"


class Client:
    def __init__(self, name):
        self.cookies = http.cookiejar.CookieJar()
        self.browser = urllib.request.build_opener(urllib.request.HTTPCookieProcessor(self.cookies))
        self.call("account/sign_in", email=f"{name}@example.com", password=PASSWORD)

    def call(self, name, /, **arguments):
        headers = {"Content-Type": "application/json", "Origin": URL}
        request = urllib.request.Request(f"{URL}/_calls/{name}", json.dumps(arguments).encode(), headers)
        try:
            return json.loads(self.browser.open(request, timeout=30).read() or "null")
        except urllib.error.HTTPError as refusal:
            raise SystemExit(f"{name} got {refusal.code}: {refusal.read().decode()}")

    def timed(self, name, **arguments):
        began = time.monotonic()
        reply = self.call(name, **arguments)
        print(f"{name} took {time.monotonic() - began:.2f} s")
        return reply


@contextlib.contextmanager
def running(**more_settings):
    """Kills the server at the end, as a crash would."""
    settings = {"ADMIN_EMAIL": "director@example.com", "ADMIN_PASSWORD": PASSWORD}
    server = subprocess.Popen([os.environ["PROGRAM"]], env=os.environ | settings | more_settings)
    try:
        wait_for_start()
        yield
    finally:
        server.kill()
        server.wait()


def wait_for_start():
    for _ in range(300):
        try:
            urllib.request.urlopen(f"{URL}/healthz", timeout=5)
            return
        except OSError:
            time.sleep(0.1)
    raise SystemExit("the server didn't start")
