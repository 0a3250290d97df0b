#!/usr/bin/env python3
"""Has a stranger try to fill a 256 MB server, while another project's vessel goes on reporting."""
from harness import KEY, Server, call, create_project, in_hours, join, send

SOON = in_hours(1)
PROJECT = {
    "name": "North",
    "types": [{"name": "plain", "weight_kg": 9_000}],
    "line": [{"type": "plain", "count": 1}] * 4,
    "deck_space": 2,
    "seconds_per_section": 600,
    "starts": SOON,
}


def project_with_two_on_deck(sue, val, cal):
    project = create_project(sue, PROJECT)
    boat = {"max_weight_kg": 40_000, "stacks": 1, "stack_height": 2}
    call(sue, f"PUT {project}/crew/val", {"role": "vessel"})
    call(sue, f"PUT {project}/crew/cal", {"role": "captain", "boat": boat})
    call(sue, f"POST {project}/sections", {"type": "plain", "numbers": [1, 2]}, 204)
    trip = call(sue, f"POST {project}/trips", {"arrives": SOON, "boat": boat}, 201)["id"]
    call(cal, f"POST {project}/trips/{trip}/claim", {"arrives": SOON})
    for report in [f"trips/{trip}/arrive", "sections/1/lift", "sections/2/lift"]:
        call(val, f"POST {project}/{report}", status=204)
    return project


def fill_a_project(token):
    """Stores as much as one new project takes. Returns the status of the request to create it."""
    status, reply = send(token, "POST /projects", PROJECT)
    if status == 201:
        for first in range(0, 200_000, 5_000):
            delivery = {"type": "plain", "numbers": list(range(first, first + 5_000))}
            send(token, f"POST /projects/{reply['id']}/sections", delivery)
    return status


with Server() as server:
    sue, val, cal, eve = map(join, ["sue", "val", "cal", "eve"])
    project = project_with_two_on_deck(sue, val, cal)

    statuses = [fill_a_project(eve) for _ in range(20)]
    reports = [send(val, f"POST {project}/sections/{path}")[0] for path in ["1/lay", "2/reject"]]
    assert reports == [204, 204], f"the vessel's reports got {reports}"
    assert statuses == [403] * 20, f"the stranger's projects got {statuses}"

    # With the setting unset, which a scene can't do, the project carries on and no key works.
    server.stop()
    server.start(key=None)
    assert call(sue, f"GET {project}/forecast")["laid"] == 1
    call(sue, f"POST {project}/sections", {"type": "plain", "numbers": [3]}, 204)
    for key in [KEY, "", None]:
        call(sue, "POST /projects", PROJECT, 403, key)
