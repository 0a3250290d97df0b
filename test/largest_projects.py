#!/usr/bin/env python3
"""Runs the largest project that's allowed, and the slowest to plan, on real sockets and files.

They share one server, to show that both fit in the memory that README.md says to allow. Each step
starts from what the one before it left. The script ends by printing each route's longest time.
"""
import time

from harness import Server, call, create_project, in_hours, join, slowest

POSITIONS = 100_000
MAX_SECTIONS = 200_000
TYPES = [f"{i:0100}" for i in range(50)]
BOAT = {"max_weight_kg": 6_000_000, "stacks": 40, "stack_height": 15}


class Team:
    """A superintendent, a vessel and 40 captains."""

    def __init__(self):
        self.sue, self.val = join("sue"), join("val")
        self.captains = [join(f"captain{i}") for i in range(40)]


class Project:
    """A project of the team's, with the largest deck. A trip is named by its id."""

    def __init__(self, team, name, weights, runs):
        self.team = team
        self.path = create_project(team.sue, {
            "name": name,
            "types": [{"name": kind, "weight_kg": kg} for kind, kg in weights.items()],
            "line": [{"type": kind, "count": count} for kind, count in runs],
            "deck_space": 1_000,
            "seconds_per_section": 600,
            "starts": in_hours(100),
        })
        self.manage("PUT", "/crew/val", {"role": "vessel"}, 200)
        for i in range(len(team.captains)):
            self.manage("PUT", f"/crew/captain{i}", {"role": "captain", "boat": BOAT}, 200)

    def get(self, path=""):
        return call(self.team.sue, f"GET {self.path}{path}")

    def manage(self, method, path, body=None, status=204):
        return call(self.team.sue, f"{method} {self.path}{path}", body, status)

    def report(self, path, status=204):
        call(self.team.val, f"POST {self.path}{path}", status=status)

    def stock(self, kind, numbers, status=204):
        self.manage("POST", "/sections", {"type": kind, "numbers": list(numbers)}, status)

    def post_trip(self, hours):
        return self.manage("POST", "/trips", {"arrives": in_hours(hours), "boat": BOAT}, 201)["id"]

    def board(self):
        return self.get("/trips")["trips"]

    def claim(self, captain, trip, arrives):
        return call(captain, f"POST {self.path}/trips/{trip}/claim", {"arrives": arrives})

    def claim_as_offered(self, captains, offers):
        for captain, offer in zip(captains, offers):
            assert self.claim(captain, offer["id"], offer["arrives"])["stacks"] == offer["stacks"]

    def delay(self, trip, hours):
        self.manage("POST", f"/trips/{trip}/delay", {"arrives": in_hours(hours)})

    def forecast_with_overdue(self, trip):
        """Has a boat miss its time, which adds a third rehearsal to the forecast."""
        self.delay(trip, 2 / 3_600)
        time.sleep(2.1)
        return self.get("/forecast")


def fill_the_port(project):
    for i, kind in enumerate(TYPES):
        project.stock(kind, range(i, MAX_SECTIONS, len(TYPES)))
    project.stock(TYPES[0], [MAX_SECTIONS], 409)
    assert len(project.get()["line"]) == POSITIONS
    assert len(project.get("/sections?limit=200")["sections"]) == 200


def fill_the_board(project):
    trips = [project.post_trip(1 + i) for i in range(40)]
    project.manage("POST", "/trips", {"arrives": in_hours(1), "boat": BOAT}, 409)
    assert [trip["weight_kg"] for trip in project.board()] == [6_000_000] * 40
    return trips


def claim_every_trip(project, trips):
    """Each claim and forecast rehearses 24,000 sections."""
    board = project.board()
    assert [offer["id"] for offer in board] == trips
    project.claim_as_offered(project.team.captains, board)
    stop = project.get("/forecast")["first_stop"]
    assert (stop["position"], stop["cause"]) == (24_001, "no_trip")
    stop = project.forecast_with_overdue(trips[-1])["first_stop_without_overdue"]
    assert (stop["position"], stop["cause"]) == (23_401, "no_trip")


def make_each_report(project, trip):
    project.report(f"/trips/{trip}/arrive")
    for number, action in enumerate(["lay", "reject", "return"]):
        project.report(f"/sections/{number}/lift")
        project.report(f"/sections/{number}/{action}")


def take_back_an_arrival(project, trip):
    project.delay(trip, 1)
    project.report("/sections/3/lift", 409)
    project.report(f"/trips/{trip}/arrive")


def replace_a_section_in_port(project):
    """A full project takes a section in place of one that's removed."""
    project.manage("DELETE", "/sections/3", status=409)
    project.manage("DELETE", f"/sections/{MAX_SECTIONS - 1}")
    project.stock(TYPES[0], [MAX_SECTIONS])


def change_the_figures(project):
    """Each change saves the project's whole row, with its line."""
    for pace in range(86_301, 86_401):
        figures = {"seconds_per_section": pace, "starts": in_hours(87_600), "deck_space": pace % 1_000}
        project.manage("PATCH", "", figures)


def outlast_a_kill(project, server):
    """What was acknowledged is really on the disk."""
    server.kill()
    server.start()
    assert project.get("/forecast")["laid"] == 1
    assert [need["rejected"] for need in project.get("/replacements")["replacements"]] == [1]
    shown = project.get()
    assert (shown["seconds_per_section"], shown["deck_space"], len(shown["line"])) == (86_400, 400, POSITIONS)


def reload_with_spares(project, trips):
    """The boats are loaded afresh, with as many spares as the largest deck allows."""
    project.manage("PATCH", "", {"seconds_per_section": 600, "deck_space": 1_000})
    for trip in trips:
        project.manage("POST", f"/trips/{trip}/release")
    spares = [{"type": kind, "count": 20} for kind in TYPES]
    project.manage("PUT", "/spares", {"spares": spares}, 400)
    spares[0]["count"] = 19
    project.manage("PUT", "/spares", {"spares": spares})
    project.manage("PATCH", "", {"deck_space": 999}, 409)

    captains, first = project.team.captains, project.post_trip(1)
    project.claim(captains[-1], first, in_hours(1))
    project.report(f"/trips/{first}/arrive")

    # The other 23,001 sections reach position 23,002. Then the spares are laid, until type 0 has none.
    stop = project.get("/forecast")["first_stop"]
    assert (stop["position"], stop["type"], stop["cause"]) == (24_001, TYPES[0], "no_trip")
    project.claim_as_offered(captains, project.board()[1:])
    forecast = project.forecast_with_overdue(trips[-1])
    assert forecast["first_stop_if_nobody_claims"] == stop
    assert [each["spares_on_boats"] for each in forecast["types"]] == [each["count"] for each in spares]
    assert len(forecast["next"]["lift_spares"]) == 20


def dismiss_every_captain(project):
    """Each has a full load."""
    for i in range(len(project.team.captains)):
        project.manage("DELETE", f"/crew/captain{i}?release=true")
    assert {each["on_boats"] for each in project.get("/forecast")["types"]} == {0}


def run_the_largest(team, server):
    runs = [(TYPES[i % len(TYPES)], 1) for i in range(POSITIONS)]
    project = Project(team, "Longest", {kind: 10_000 for kind in TYPES}, runs)
    fill_the_port(project)
    trips = fill_the_board(project)
    claim_every_trip(project, trips)
    make_each_report(project, trips[0])
    take_back_an_arrival(project, trips[0])
    replace_a_section_in_port(project)
    change_the_figures(project)
    outlast_a_kill(project, server)
    reload_with_spares(project, trips)
    dismiss_every_captain(project)


def run_the_slowest(team):
    project = Project(team, "Slowest", {"a": 1, "b": 1}, [("a", 12_000), ("b", 88_000)])
    for first in range(0, 50_000, 5_000):
        project.stock("a" if first < 25_000 else "b", range(first, first + 5_000))
    trips = [project.post_trip(50) for _ in team.captains]
    for captain, trip in zip(team.captains[:20], trips):
        project.claim(captain, trip, in_hours(1))

    # Ten boats come so late that the line has gone past their type, so the planner searches all of
    # their cargo for each section after that.
    for late in project.board()[10:20]:
        project.delay(late["id"], 2_200)
    last_captain, last_trip = team.captains[-1], trips[-1]
    project.claim(last_captain, last_trip, in_hours(51))
    project.get("/forecast")
    assert project.forecast_with_overdue(last_trip)["overdue_trips"] == [last_trip]
    call(last_captain, f"POST {project.path}/trips/{last_trip}/release", status=204)

    # Once a spare is afloat, it also looks at the top of every stack before each lay.
    project.manage("PUT", "/spares", {"spares": [{"type": "b", "count": 1}]})
    project.claim(last_captain, last_trip, in_hours(49))
    project.claim_as_offered(team.captains[20:39], project.board()[11:30])
    assert project.forecast_with_overdue(last_trip)["types"][1]["spares_on_boats"] == 1


with Server() as server:
    team = Team()
    run_the_largest(team, server)
    run_the_slowest(team)
    server.stop()

for route, seconds in slowest.items():
    print(f"{seconds:6.2f} s  {route}")
