"""Starts the built server and calls it. The scripts share this, and it isn't one itself."""
import datetime
import json
import os
import re
import subprocess
import time
import urllib.error
import urllib.request

KEY = "a key of just twenty"

# The longest that each route has taken, in seconds.
slowest = {}


class Server:
    """Runs for the length of a `with` block, in the 256 MB that README.md gives two large projects."""

    def __enter__(self):
        self.start()
        return self

    def __exit__(self, *_):
        self.kill()

    def start(self, key=KEY):
        """With a key of None, FOUNDER_KEY is unset."""
        settings = {**os.environ, "STET_MEMORY": "256M", "FOUNDER_KEY": key}
        if key is None:
            del settings["FOUNDER_KEY"]
        self.process = subprocess.Popen([os.environ["PROGRAM"]], env=settings, stdout=subprocess.PIPE)
        assert self.process.stdout.readline(), "the server didn't start"

    def stop(self):
        self.process.terminate()
        assert self.process.wait(30) == 0, "the server didn't stop cleanly"

    def kill(self):
        self.process.kill()
        self.process.wait()


def send(token, route, body=None, key=None):
    """Sends a request such as "GET /projects", and returns the reply's status and its JSON."""
    method, path = route.split()
    headers = {"Content-Type": "application/json"}
    if token:
        headers["Authorization"] = f"Bearer {token}"
    if key is not None:
        headers["Founder-Key"] = key
    data = None if body is None else json.dumps(body).encode()
    request = urllib.request.Request(os.environ["URL"] + path, data, headers, method=method)
    began = time.monotonic()
    try:
        reply = urllib.request.urlopen(request, timeout=60)
    except urllib.error.HTTPError as refusal:
        reply = refusal
    text = reply.read()
    pattern = re.sub(r"/(projects|trips|sections|crew)/[^/?]+", r"/\1/*", route)
    slowest[pattern] = max(slowest.get(pattern, 0), time.monotonic() - began)
    return reply.status, json.loads(text or "null")


def call(token, route, body=None, status=200, key=None):
    """Returns the JSON of a reply that has to have this status."""
    got, reply = send(token, route, body, key)
    assert got == status, f"{route}: {got} {str(reply)[:300]}"
    return reply


def join(name):
    return call(None, "POST /join", {"name": name, "password": "a long password"})["token"]


def create_project(token, project):
    """Returns the path that begins each of its routes."""
    return "/projects/" + call(token, "POST /projects", project, 201, KEY)["id"]


def in_hours(hours):
    return (datetime.datetime.now(datetime.timezone.utc) + datetime.timedelta(hours=hours)).isoformat()
