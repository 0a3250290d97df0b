// Appointing and dismissing the crew.
import server/scenarios
import ./helpers/bodies { arriving, boat_of, tall_boat }
import ./helpers/replies { outcome_of }
import ./helpers/scene { at, at_once, sign_up, with_server }
import ./helpers/team { Team, create_project, delay, new_team, team_laying }

table Move | route: Str {
  claims   | "claim"
  delays   | "delay"
  releases | "release"
}

test "only the crew see a project, and only a superintendent changes the crew" with scenarios {
  with_server(() => {
    Team { path, sue, val, cal, .. } = new_team()
    expect cal.get(path).text_at("line.1.type") == "anode"
    expect cal.get("/projects").text_at("projects.0.name") == "North"
    expect sue.get("{path}/crew").int_at("crew.size") == 4

    expect val.put("{path}/crew/cal", `{"role": "vessel"}`).status() == 403
    expect sue.put("{path}/crew/cal", `{"role": "captain"}`).status() == 400
    expect sue.put("{path}/crew/nobody", `{"role": "vessel"}`).status() == 404
    expect sue.delete("{path}/crew/sue").status() == 409

    expect sue.delete("{path}/crew/cal").status() == 204
    expect cal.get(path).status() == 404
    expect cal.get("/projects").int_at("projects.size") == 0
  })
}

test "a captain's trip is released as they're dismissed, if the superintendent asks for that"
    with scenarios {
  with_server(() => {
    team = team_laying()
    other = Team { ..team, path: "/projects/{create_project(team.sue).text_at("id")}" }
    other.contract("cal", tall_boat)
    expect other.stock("plain", [1, 2]) == "done"
    (trip, elsewhere) = (team.post_trip("09:00", boat_of(1, 2)), other.post_trip("09:00"))
    expect team.take_on(:cal, trip) == "[1@1 2@2]" and delay(team.cal, trip, "23:00") == "done"
    other_load = team.cal.post("{elsewhere}/claim", arriving("09:00"))

    claimed = team.sue.get(trip)
    for query in [
      "", "?release=false", "?release=", "?release=1", "?release", "?force=true&x=%zz",
    ] {
      expect outcome_of(team.sue.delete("{team.path}/crew/cal{query}")) == "409 has_trip"
    }

    for (person, name, outcome) in [
      (team.val, "cal", "403 not_allowed"),
      (team.cal, "cal", "403 not_allowed"),
      (sign_up("eve"), "cal", "404 not_found"),
      (team.sue, "sue", "409 own_place"),
      (team.sue, "eve", "404 not_found"),
    ] {
      expect outcome_of(person.delete(team.dismissal(name))) == outcome
      expect team.cal.get(trip).body == claimed.body
    }

    expect outcome_of(team.sue.delete(team.dismissal("cal"))) == "done"
    expect team.status_of(trip) == "open" and team.sue.get(trip).text_at("arrives") == at("09:00")
    expect team.load_of(trip) == "[1@1 2@2]" and team.place_of(1) == "port"
    expect team.cal.post("{trip}/claim", arriving("09:00")).status() == 404
    expect team.cal.get(elsewhere).body == other_load.body and other.place_of(1) == "boat"

    expect team.take_on(:cam, trip) == "[1@1 2@2]"
    team.arrive(trip)
    team.lift([1])
    expect outcome_of(team.sue.delete(team.dismissal("val"))) == "done"
    expect team.val.get(team.path).status() == 404 and team.status_of(trip) == "alongside"
    expect outcome_of(team.sue.delete(team.dismissal("cam"))) == "done"
    expect team.sue.get(trip).status() == 404 and team.cam.get(team.path).status() == 404
    expect team.place_of(1) == "deck" and team.place_of(2) == "port"
  })
}

test "whatever a captain does at the same time, they end up dismissed and with no pipe" (
  earlier: [Move; 2],
  meanwhile: [Move; 3],
) with scenarios {
  with_server(() => {
    team = team_laying()
    trip = team.post_trip("09:00", boat_of(1, 3))
    for move in earlier { _ = team.cal.post("{trip}/{move.route}", arriving("23:00")) }

    moves = meanwhile.map(move => (team.cal, "POST", "{trip}/{move.route}", arriving("23:00")))
    statuses = at_once(moves + [(team.sue, "DELETE", team.dismissal("cal"), "")])
    expect statuses.last() == 204 and statuses.all(status => status is 200 | 204 | 404 | 409)
    expect team.cal.get(team.path).status() == 404
    expect team.status_of(trip) == "open" and team.by_type("on_boats") == "0 0"
  })
}

test "whatever fails, a captain is both released and dismissed, or neither" with scenarios {
  with_server(() => {
    team = team_laying()
    trip = team.post_trip("09:00", boat_of(1, 3))
    expect team.take_on(:cal, trip) == "[1@1 2@2 3@3]"
    reply = simulate(() => team.sue.delete(team.dismissal("cal")))
    after = (team.cal.get(team.path).status(), team.status_of(trip), team.by_type("on_boats"))
    expect after == (404, "open", "0 0")
      or (reply.end is not :status(204) and after == (200, "claimed", "3 0"))
  })
}
