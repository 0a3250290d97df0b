#!/usr/bin/env python3
"""Has a stranger try to fill a 256 MB server, while another project's vessel goes on reporting."""
import datetime
import http.client
import json
import os
import subprocess

KEY = "a key of just twenty"


def call(token, route, body=None, key=None):
    """Returns the reply's status and its JSON."""
    headers = {"Content-Type": "application/json"}
    if token:
        headers["Authorization"] = f"Bearer {token}"
    if key is not None:
        headers["Founder-Key"] = key
    connection = http.client.HTTPConnection("127.0.0.1", int(os.environ["PORT"]), timeout=60)
    connection.request(*route.split(), json.dumps(body or {}), headers)
    reply = connection.getresponse()
    return reply.status, json.loads(reply.read() or "null")


def done(token, route, body=None, key=None):
    status, reply = call(token, route, body, key)
    assert status < 300, f"{route}: {status} {reply}"
    return reply


def join(name):
    return done(None, "POST /join", {"name": name, "password": "a long password"})["token"]


soon = (datetime.datetime.now(datetime.timezone.utc) + datetime.timedelta(hours=1)).isoformat()


def new_project(length):
    return {
        "name": "North",
        "types": [{"name": "plain", "weight_kg": 9_000}],
        "line": [{"type": "plain", "count": 1}] * length,
        "deck_space": 2,
        "seconds_per_section": 600,
        "starts": soon,
    }


def fill_a_project(token):
    """Stores as much as one new project takes. Returns the status of the request to create it."""
    status, reply = call(token, "POST /projects", new_project(4))
    if status == 201:
        for first in range(0, 200_000, 5_000):
            delivery = {"type": "plain", "numbers": list(range(first, first + 5_000))}
            call(token, f"POST /projects/{reply['id']}/sections", delivery)
    return status


def start(**settings):
    inherited = {name: value for name, value in os.environ.items() if name != "FOUNDER_KEY"}
    environment = {**inherited, "STET_MEMORY": "256M", **settings}
    server = subprocess.Popen([os.environ["PROGRAM"]], env=environment, stdout=subprocess.PIPE)
    assert server.stdout.readline(), "the server didn't start"
    return server


server = start(FOUNDER_KEY=KEY)
try:
    sue, val, cal, eve = map(join, ["sue", "val", "cal", "eve"])
    project = "/projects/" + done(sue, "POST /projects", new_project(4), KEY)["id"]
    boat = {"max_weight_kg": 40_000, "stacks": 1, "stack_height": 2}
    done(sue, f"PUT {project}/crew/val", {"role": "vessel"})
    done(sue, f"PUT {project}/crew/cal", {"role": "captain", "boat": boat})
    done(sue, f"POST {project}/sections", {"type": "plain", "numbers": [1, 2]})
    trip = done(sue, f"POST {project}/trips", {"arrives": soon, "boat": boat})["id"]
    done(cal, f"POST {project}/trips/{trip}/claim", {"arrives": soon})
    done(val, f"POST {project}/trips/{trip}/arrive")
    done(val, f"POST {project}/sections/1/lift")
    done(val, f"POST {project}/sections/2/lift")

    statuses = [fill_a_project(eve) for _ in range(20)]
    reports = [call(val, f"POST {project}/sections/{path}")[0] for path in ["1/lay", "2/reject"]]
    assert reports == [204, 204], f"the vessel's reports got {reports}"
    assert statuses == [403] * 20, f"the stranger's projects got {statuses}"

    # With the setting unset, which a scene can't do, the project carries on and no key works.
    server.terminate()
    server.wait(30)
    server = start()
    assert done(sue, f"GET {project}/forecast")["laid"] == 1
    done(sue, f"POST {project}/sections", {"type": "plain", "numbers": [3]})
    for key in [KEY, "", None]:
        assert call(sue, "POST /projects", new_project(4), key)[0] == 403
finally:
    server.kill()
