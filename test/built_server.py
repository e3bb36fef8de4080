"""Starts the built server and calls it, for the scripts here and in slow/."""
import contextlib
import json
import os
import subprocess
import time
import urllib.request
import uuid

URL = os.environ["URL"].rstrip("/")
PASSWORD = "a-long-test-password"
SUBJECTS = """math literature foreign_language physics chemistry biology history geography
economics informatics technology""".split()
slowest = {}


class Client:
    cookie = ""

    def call(self, export, **arguments):
        headers = {
            "Content-Type": "application/json",
            "Idempotency-Key": str(uuid.uuid4()),
            "Origin": URL,
            "Cookie": self.cookie,
        }
        request = urllib.request.Request(f"{URL}/_calls/{export}", json.dumps(arguments).encode(), headers)
        began = time.monotonic()
        with urllib.request.urlopen(request, timeout=60) as reply:
            self.cookie = reply.headers.get("Set-Cookie", self.cookie).split(";")[0]
            body = reply.read()
        slowest[export] = max(slowest.get(export, 0), time.monotonic() - began)
        return json.loads(body or "null")


def wait_for(attempt):
    for _ in range(1_200):
        try:
            return attempt()
        except (OSError, IndexError):
            time.sleep(0.1)
    return attempt()


@contextlib.contextmanager
def serving(folder):
    """Runs it on its default settings, with its data and its log in `folder`. Gives an admin's client."""
    settings = {
        "DATA": f"{folder}/data",
        "SMTP": "log",
        "ADMIN_EMAIL": "admin@example.com",
        "ADMIN_PASSWORD": PASSWORD,
    }
    with open(f"{folder}/log", "w") as log:
        server = subprocess.Popen([os.environ["PROGRAM"]], env=os.environ | settings, stdout=log, stderr=log)
        try:
            office = Client()
            wait_for(lambda: urllib.request.urlopen(f"{URL}/healthz"))
            office.call("account/sign_in", email="admin@example.com", password=PASSWORD)
            yield office
        finally:
            server.terminate()
            server.wait()


def print_times():
    for export, seconds in slowest.items():
        print(f"{export}: {seconds * 1000:.0f} ms at worst")
