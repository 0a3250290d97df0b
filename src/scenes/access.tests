// Who can do and see what. Most of these find the routes by themselves, so they cover a new one.
import server/access_test { Customer }
import server/request_search
import server/scenarios { anonymous }
import server/two_worlds
import ./helpers/bodies { arriving, captain_of, north_line, pace_of, spares_of, tall_boat, trip_at }
import ./helpers/scene { sign_up, with_key, with_server }
import ./helpers/team { Team, create_project, stocked_team }

// The reads that all of the crew may make, and those that the vessel may make as well.
const board_reads = "/projects/:project /projects/:project/trips /projects/:project/trips/:trip"

const pipe_reads = "/projects/:project/sections /projects/:project/sections/:number "
  + "/projects/:project/replacements /projects/:project/forecast"

// `access_test` and `request_search` start from this. If they can't make a route work, send it
// here.
fn set_up_customer(name: Str) -> Customer {
  team = stocked_team(name)
  Team { path, sue, val, cal, cam } = team
  (trip, _) = (team.post_trip("10:00"), team.post_trip("11:00"))
  expect cal.post("{trip}/claim", arriving("10:00")).status() == 200
  expect cal.post("{trip}/delay", arriving("10:30")).status() == 204
  expect val.post("{trip}/arrive", "").status() == 204
  expect team.report("lift", 1) == "done" and team.report("lay", 1) == "done"
  expect team.report("lift", 2) == "done" and team.report("reject", 2) == "done"
  expect team.report("lift", 11) == "done"
  expect team.remove(6) == "done"
  expect team.set_spares([("anode", 1)]) == "done"
  expect team.change(pace_of(1_800)) == "done"
  spare = sign_up("{name}spare")
  expect sue.put("{path}/crew/{name}spare", `{"role": "superintendent"}`).status() == 200

  Customer {
    // The key mustn't open anyone else's project.
    people: [with_key(sue), val, cal, cam],
    leavers: [(spare, sue.new_request("DELETE", "{path}/crew/{name}spare", ""))],
    refused: [
      (val, "GET PUT DELETE /projects/:project/crew/*"),
      (cal, "GET PUT DELETE /projects/:project/crew/*"),
      (val, "POST /projects/:project/sections /projects/:project/trips"),
      (cal, "POST DELETE /projects/:project/trips /projects/:project/trips/:trip"),
      (cal, "GET POST DELETE /projects/:project/sections/* /projects/:project/replacements"),
      (val, "DELETE /projects/:project/sections/:number"),
      (cal, "GET /projects/:project/forecast"),
      (val, "PUT /projects/:project/spares"),
      (cal, "PUT /projects/:project/spares"),
      (val, "PATCH /projects/:project"),
      (cal, "PATCH /projects/:project"),
      // So that these two are refused a new read until it's listed.
      (val, "GET /projects/:project/* except {board_reads} {pipe_reads}"),
      (cal, "GET /projects/:project/* except {board_reads}"),
    ],
  }
}

// All that's stored, apart from accounts and sign-ins.
fn stored_work() -> List<scenarios.StoredRow> {
  scenarios.stored_rows()
    .filter(row => row.table != "kit_people" and not row.table.starts_with("kit_member_sessions"))
}

test "each role is refused the others' jobs" with scenarios {
  with_server(() => {
    team = stocked_team()
    Team { path, sue, val, cal, .. } = team
    trip = team.bring_load()
    for (people, route, body) in [
      ([val, cal], "{path}/sections", `{"type": "plain", "numbers": [50]}`),
      ([val, cal], "{path}/trips", trip_at("10:00")),
      ([sue, val], "{trip}/claim", arriving("10:00")),
      ([val, team.cam], "{trip}/delay", arriving("10:00")),
      ([val, team.cam], "{trip}/release", ""),
      ([sue, cal], "{trip}/arrive", ""),
      ([sue, cal], "{path}/sections/1/lift", ""),
      ([sue, cal], "{path}/sections/1/lay", ""),
      ([sue, cal], "{path}/sections/1/return", ""),
      ([sue, cal], "{path}/sections/1/reject", ""),
    ] {
      for person in people { expect person.post(route, body).status() == 403 }
    }
  })
}

test "each route keeps projects apart" with scenarios {
  set_time_limit(5m)

  // A captain may work for several projects, so a superintendent can appoint any account by name.
  access_test.run(with_server, set_up_customer, [
    :shared_input("/projects/:project/crew/:name", "name"),
  ])
}

test "nobody outside its crew can tell that a project exists, or what happens in it"
    with scenarios {
  set_time_limit(120s)
  two_worlds.run(with_server, worlds => {
    // The outsiders have a project of their own, with the same section numbers.
    (team, rivals) = (stocked_team(), stocked_team("rival"))
    (trip, outsiders) = (team.post_trip("10:00"), [with_key(rivals.sue), rivals.cal])
    _ = worlds.secretly(owner: team.sue, outsiders: outsiders, () => create_project(team.sue))
    _ = worlds.secretly(
      owner: team.cal,
      outsiders: outsiders,
      () => team.cal.post("{trip}/claim", arriving("10:00")),
    )
    for outsider in outsiders {
      _ = outsider.post("{trip}/delay", arriving("11:00"))
      _ = outsider.delete(team.dismissal("cal"))
    }
  })
}

test "whoever has neither the key nor a job stores nothing but their account and sign-ins"
    with scenarios {
  with_server(() => {
    (team, eve) = (stocked_team(), sign_up("eve"))
    trip = [team.bring_load(), team.post_trip("11:00")][each(0..2)]
    expect team.report("lift", 1) == "done"
    expect team.sue.delete("{team.path}/crew/cam").status() == 204
    bodies: List<Text> = [
      north_line,
      captain_of(tall_boat),
      `{"type": "plain", "numbers": [50]}`,
      spares_of([("plain", 1)]),
      pace_of(900),
      trip_at("10:00"),
      arriving("10:00"),
      `{"name": "eve2", "password": "a long password"}`,
    ]

    before = stored_work()
    for stranger in [anonymous(), eve, team.cam] {
      // Logging out is the first route, so it's tried last.
      for (method, route) in scenarios.served_routes().reversed() {
        path = route
          .replace("/projects/:project/trips/:trip", trip)
          .replace("/projects/:project", team.path)
          .replace(":name", "eve")
          .replace(":number", "1")
        keyed = stranger.with_header("idempotency-key", "{method}{route}")
        statuses = bodies.map(body => keyed.call(method, path, body).status())

        // If a new route can't read any of these, give it a value and a body above.
        expect not path.contains(":") and statuses.any(status => status != 400)
        expect stored_work() == before
      }
    }
  })
}

test "no sequence of requests breaks a rule" (seed: request_search.Seed) with scenarios {
  set_time_limit(120s)
  request_search.run(with_server, seed, set_up_customer)
}
