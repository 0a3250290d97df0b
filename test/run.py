#!/usr/bin/env python3
"""Runs the built server on real sockets and files, with the largest project that it allows."""
import datetime
import json
import os
import subprocess
import time
import urllib.error
import urllib.request

SECTIONS = 100_000
TYPES = [f"{i:0100}" for i in range(50)]
KEY = "a-key-of-just-twenty"
slowest = {}


def start():
    # README.md says to allow this much for the two projects below.
    settings = {**os.environ, "FOUNDER_KEY": KEY, "STET_MEMORY": "256M"}
    server = subprocess.Popen([os.environ["PROGRAM"]], env=settings, stdout=subprocess.PIPE)
    assert server.stdout.readline(), "the server didn't start"
    return server


def call(token, route, body=None, status=200, **params):
    method, path = route.format(**params).split()
    headers = {"Content-Type": "application/json"}
    if token:
        headers["Authorization"] = f"Bearer {token}"
    if route == "POST /projects":
        headers["Founder-Key"] = KEY
    data = None if body is None else json.dumps(body).encode()
    request = urllib.request.Request(os.environ["URL"] + path, data, headers, method=method)
    began = time.monotonic()
    try:
        reply = urllib.request.urlopen(request, timeout=60)
    except urllib.error.HTTPError as refusal:
        reply = refusal
    text = reply.read()
    slowest[route] = max(slowest.get(route, 0), time.monotonic() - began)
    assert reply.status == status, f"{route}: {reply.status} {text[:300]}"
    return json.loads(text) if text else None


def join(name):
    return call(None, "POST /join", {"name": name, "password": "a long password"})["token"]


def in_hours(hours):
    return (datetime.datetime.now(datetime.timezone.utc) + datetime.timedelta(hours=hours)).isoformat()


def forecast_with_overdue(token, project, trip):
    """Has a boat miss its time, which adds a third rehearsal to the forecast."""
    call(token, "POST /projects/{p}/trips/{t}/delay", {"arrives": in_hours(2 / 3_600)}, 204, p=project, t=trip)
    time.sleep(2.1)
    return call(token, "GET /projects/{p}/forecast", p=project)


server = start()
try:
    sue = join("sue")
    project = call(sue, "POST /projects", {
        "name": "Longest",
        "types": [{"name": name, "weight_kg": 10_000} for name in TYPES],
        "line": [{"type": TYPES[i % len(TYPES)], "count": 1} for i in range(SECTIONS)],
        "deck_space": 1_000,
        "seconds_per_section": 600,
        "starts": in_hours(100),
    }, 201)["id"]

    # Twice as many sections as the line needs is as many as a project may have.
    for i, name in enumerate(TYPES):
        numbers = list(range(i, 2 * SECTIONS, len(TYPES)))
        call(sue, "POST /projects/{p}/sections", {"type": name, "numbers": numbers}, 204, p=project)
    call(sue, "POST /projects/{p}/sections", {"type": TYPES[0], "numbers": [2 * SECTIONS]}, 409, p=project)
    assert len(call(sue, "GET /projects/{p}", p=project)["line"]) == SECTIONS
    assert len(call(sue, "GET /projects/{p}/sections?limit=200", p=project)["sections"]) == 200

    boat = {"max_weight_kg": 6_000_000, "stacks": 40, "stack_height": 15}
    trips = [call(sue, "POST /projects/{p}/trips", {"arrives": in_hours(1 + i), "boat": boat}, 201, p=project)["id"]
             for i in range(40)]
    call(sue, "POST /projects/{p}/trips", {"arrives": in_hours(1), "boat": boat}, 409, p=project)
    board = call(sue, "GET /projects/{p}/trips", p=project)["trips"]
    assert [trip["weight_kg"] for trip in board] == [6_000_000] * 40

    # Every trip is claimed, so each claim and forecast rehearses 24,000 sections.
    val, captains = join("val"), [join(f"captain{i}") for i in range(40)]
    call(sue, "PUT /projects/{p}/crew/{n}", {"role": "vessel"}, p=project, n="val")
    for i, captain in enumerate(captains):
        call(sue, "PUT /projects/{p}/crew/{n}", {"role": "captain", "boat": boat}, p=project, n=f"captain{i}")
        arrival = {"arrives": board[i]["arrives"]}
        claimed = call(captain, "POST /projects/{p}/trips/{t}/claim", arrival, p=project, t=trips[i])
        assert claimed["stacks"] == board[i]["stacks"]
    stop = call(sue, "GET /projects/{p}/forecast", p=project)["first_stop"]
    assert (stop["position"], stop["cause"]) == (24_001, "no_trip")
    stop = forecast_with_overdue(sue, project, trips[39])["first_stop_without_overdue"]
    assert (stop["position"], stop["cause"]) == (23_401, "no_trip")

    call(val, "POST /projects/{p}/trips/{t}/arrive", {}, 204, p=project, t=trips[0])
    for number, action in [(0, "lift"), (0, "lay"), (1, "lift"), (1, "reject"), (2, "lift"), (2, "return")]:
        call(val, "POST /projects/{p}/sections/{n}/" + action, {}, 204, p=project, n=number)

    # A full boat is put back at sea, and a full project takes a section in place of one that's removed.
    call(sue, "POST /projects/{p}/trips/{t}/delay", {"arrives": in_hours(1)}, 204, p=project, t=trips[0])
    call(val, "POST /projects/{p}/sections/{n}/lift", {}, 409, p=project, n=3)
    call(val, "POST /projects/{p}/trips/{t}/arrive", {}, 204, p=project, t=trips[0])
    call(sue, "DELETE /projects/{p}/sections/{n}", None, 409, p=project, n=3)
    call(sue, "DELETE /projects/{p}/sections/{n}", None, 204, p=project, n=2 * SECTIONS - 1)
    call(sue, "POST /projects/{p}/sections", {"type": TYPES[0], "numbers": [2 * SECTIONS]}, 204, p=project)

    # A change of figures saves the project's whole row, with its line.
    for pace in range(86_301, 86_401):
        figures = {"seconds_per_section": pace, "starts": in_hours(87_600), "deck_space": pace % 1_000}
        call(sue, "PATCH /projects/{p}", figures, 204, p=project)

    # What was acknowledged is really on the disk.
    server.kill()
    server.wait()
    server = start()
    assert call(sue, "GET /projects/{p}/forecast", p=project)["laid"] == 1
    assert [need["rejected"] for need in call(sue, "GET /projects/{p}/replacements", p=project)["replacements"]] == [1]

    shown = call(sue, "GET /projects/{p}", p=project)
    assert (shown["seconds_per_section"], shown["deck_space"], len(shown["line"])) == (86_400, 400, SECTIONS)
    call(sue, "PATCH /projects/{p}", {"seconds_per_section": 600, "deck_space": 1_000}, 204, p=project)

    # The boats are loaded afresh, with as many spares as the deck allows.
    for trip in trips:
        call(sue, "POST /projects/{p}/trips/{t}/release", {}, 204, p=project, t=trip)
    spares = [{"type": name, "count": 20} for name in TYPES]
    call(sue, "PUT /projects/{p}/spares", {"spares": spares}, 400, p=project)
    spares[0]["count"] = 19
    call(sue, "PUT /projects/{p}/spares", {"spares": spares}, 204, p=project)
    call(sue, "PATCH /projects/{p}", {"deck_space": 999}, 409, p=project)
    trip = call(sue, "POST /projects/{p}/trips", {"arrives": in_hours(1), "boat": boat}, 201, p=project)["id"]
    call(captains[39], "POST /projects/{p}/trips/{t}/claim", {"arrives": in_hours(1)}, p=project, t=trip)
    call(val, "POST /projects/{p}/trips/{t}/arrive", {}, 204, p=project, t=trip)

    # The other 23,001 sections reach position 23,002. Then the spares are laid, until type 0 has none.
    stop = call(sue, "GET /projects/{p}/forecast", p=project)["first_stop"]
    assert (stop["position"], stop["type"], stop["cause"]) == (24_001, TYPES[0], "no_trip")
    for captain, offer in zip(captains, call(sue, "GET /projects/{p}/trips", p=project)["trips"][1:]):
        arrival = {"arrives": offer["arrives"]}
        claimed = call(captain, "POST /projects/{p}/trips/{t}/claim", arrival, p=project, t=offer["id"])
        assert claimed["stacks"] == offer["stacks"]
    forecast = forecast_with_overdue(sue, project, trips[39])
    assert forecast["first_stop_if_nobody_claims"] == stop
    assert [each["spares_on_boats"] for each in forecast["types"]] == [each["count"] for each in spares]
    assert len(forecast["next"]["lift_spares"]) == 20

    # Each of the 40 captains is dismissed with a full load.
    for i in range(40):
        call(sue, "DELETE /projects/{p}/crew/{n}?release=true", None, 204, p=project, n=f"captain{i}")
    assert {each["on_boats"] for each in call(sue, "GET /projects/{p}/forecast", p=project)["types"]} == {0}

    # A slow case for the planner. Ten boats come so late that the line has gone past their type, so
    # it searches all of their cargo for each section after that.
    project = call(sue, "POST /projects", {
        "name": "Slowest",
        "types": [{"name": name, "weight_kg": 1} for name in "ab"],
        "line": [{"type": "a", "count": 12_000}, {"type": "b", "count": 88_000}],
        "deck_space": 1_000,
        "seconds_per_section": 600,
        "starts": in_hours(100),
    }, 201)["id"]
    for first in range(0, 50_000, 5_000):
        delivery = {"type": "a" if first < 25_000 else "b", "numbers": list(range(first, first + 5_000))}
        call(sue, "POST /projects/{p}/sections", delivery, 204, p=project)
    for i, captain in enumerate(captains):
        call(sue, "PUT /projects/{p}/crew/{n}", {"role": "captain", "boat": boat}, p=project, n=f"captain{i}")
        trip = call(sue, "POST /projects/{p}/trips", {"arrives": in_hours(50), "boat": boat}, 201, p=project)["id"]
        if i < 20:
            call(captain, "POST /projects/{p}/trips/{t}/claim", {"arrives": in_hours(1)}, p=project, t=trip)
    for each in call(sue, "GET /projects/{p}/trips", p=project)["trips"][10:20]:
        call(sue, "POST /projects/{p}/trips/{t}/delay", {"arrives": in_hours(2_200)}, 204, p=project, t=each["id"])
    call(captains[39], "POST /projects/{p}/trips/{t}/claim", {"arrives": in_hours(51)}, p=project, t=trip)
    call(sue, "GET /projects/{p}/forecast", p=project)
    assert forecast_with_overdue(sue, project, trip)["overdue_trips"] == [trip]
    call(captains[39], "POST /projects/{p}/trips/{t}/release", {}, 204, p=project, t=trip)

    # Once a spare is afloat, it also looks at the top of every stack before each lay.
    call(sue, "PUT /projects/{p}/spares", {"spares": [{"type": "b", "count": 1}]}, 204, p=project)
    call(captains[39], "POST /projects/{p}/trips/{t}/claim", {"arrives": in_hours(49)}, p=project, t=trip)
    for captain, offer in zip(captains[20:39], call(sue, "GET /projects/{p}/trips", p=project)["trips"][11:30]):
        call(captain, "POST /projects/{p}/trips/{t}/claim", {"arrives": offer["arrives"]}, p=project, t=offer["id"])
    assert forecast_with_overdue(sue, project, trip)["types"][1]["spares_on_boats"] == 1

    server.terminate()
    assert server.wait(30) == 0, "the server didn't stop cleanly"
finally:
    server.kill()

for route, seconds in slowest.items():
    print(f"{seconds:6.2f} s  {route}")
