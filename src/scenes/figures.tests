// Changing a project's pace, start and deck space.
import json
import server/scenarios { Reply, anonymous, kill, start, wait }
import ./helpers/bodies { boat_of, deck_of, north_line, pace_of, spares_of, start_at }
import ./helpers/replies { stop }
import ./helpers/scene { at, at_once, sign_up, until, with_key, with_server }
import ./helpers/team { Team, create_project, delay, team_laying }

// A project's pace, start and deck space, such as "600 12:00 2".
fn figures_of(project: Reply) -> Text {
  starts = project.text_at("starts")[11..16]
  "{project.int_at("seconds_per_section")} {starts} {project.int_at("deck_space")}"
}

fn Team.figures(self) -> Text { figures_of(@sue.get(@path)) }

fn Team.needed_at(self) -> Text { @forecast().text_at("next.needed_at")[11..16] }

test "the superintendent changes just the figures that are sent, and they outlast a restart"
    with scenarios {
  with_server(() => {
    team = team_laying()
    other = "/projects/{create_project(team.sue).text_at("id")}"
    (created, other_created) = (team.sue.get(team.path), team.sue.get(other))
    expect team.change(pace_of(900)) == "done" and team.figures() == "900 12:00 2"
    expect team.change(`{}`) == "done" and team.figures() == "900 12:00 2"
    expect team.change(
      `{"seconds_per_section": 1200, "starts": "2027-03-01T13:00:00Z", "deck_space": 5}`
    ) == "done"

    kill()
    start([])
    for shown in [team.val.get(team.path), team.cal.get(team.path)] {
      expect figures_of(shown) == "1200 13:00 5"
      for field in ["name", "types", "line"] {
        expect shown.json_at(field) == created.json_at(field)
      }
    }

    expect team.needed_at() == "13:00" and team.sue.get(other).body == other_created.body
    for (pace, deck) in [(1, 1_000), (86_400, 1)] {
      expect team.change(pace_of(pace)) == "done" and team.change(deck_of(deck)) == "done"
      expect team.figures() == "{pace} 13:00 {deck}"
    }
  })
}

test "a change of figures that's refused changes nothing" with scenarios {
  with_server(() => {
    team = team_laying()
    created = team.sue.get(team.path)

    // A bad value gets just the reply that it would in a new project.
    for (field, good, bad_values) in [
      ("deck_space", "2", "0 1001 1.5 null"),
      ("seconds_per_section", "3600", `0 86401 "600" null`),
      (
        "starts",
        `"2027-03-01T12:00:00Z"`,
        `"2038-03-01T12:00:00Z" "2016-03-01T12:00:00Z" "noon" null`,
      ),
    ] {
      for bad in bad_values.words() {
        member = "\"{field}\": {bad}"
        refusal = team.sue.patch(team.path, "\{{member}}")
        as_new = create_project(team.sue, north_line.replace("\"{field}\": {good}", member))
        expect refusal.status() == 400 and refusal.body == as_new.body
      }
    }

    expect team.change(`{"deck_space": 3, "starts": "2038-03-01T12:00:00Z"}`) == "400 far_off"
    for field in ["id", "name", "types", "line"] {
      body = "\{\"deck_space\": 3, \"{field}\": {created.json_at(field)}}"
      expect team.sue.patch(team.path, body).status() == 400
    }

    for body in [`{"seconds_per_section": 300, "deck_space": 0}`, "[]", "null", ""] {
      expect team.sue.patch(team.path, body).status() == 400
    }

    eve = sign_up("eve")
    for (person, status) in [
      (team.val, 403),
      (team.cal, 403),
      (eve, 404),
      (with_key(eve), 404),
      (anonymous(), 401),
    ] {
      for body in [pace_of(300), `{}`] { expect person.patch(team.path, body).status() == status }
    }

    expect team.sue.get(team.path).body == created.body
  })
}

test "a faster pace makes a boat late, and a later start makes up for it" with scenarios {
  with_server(() => {
    team = team_laying()
    trips = ["09:00", "12:25"].map(time => team.post_trip(time, boat_of(1, 3)))
    loads: List<Text> = ["[1@1 2@2 3@3]", "[4@4]"]
    expect trips.map(trip => team.load_of(trip)) == loads and stop(team.forecast()) == "none"

    expect team.change(pace_of(300)) == "done"
    late = team.forecast()
    expect trips.map(trip => team.load_of(trip)) == loads
      and stop(late) == "4 12:15 plain late_boat until 12:25"
    expect stop(late, "first_stop_if_nobody_claims") == "1 12:00 plain no_trip"

    expect team.change(start_at("12:10")) == "done" and stop(team.forecast()) == "none"
    expect stop(team.forecast(), "first_stop_if_nobody_claims") == "1 12:10 plain no_trip"
  })
}

test "a later start leaves a claimed load alone, and no trip has to cover for it" with scenarios {
  with_server(() => {
    team = team_laying()
    late = team.post_trip("09:00", boat_of(1, 2))
    expect team.take_on(:cal, late) == "[1@1 2@2]"
    expect delay(team.cal, late, "13:00") == "done"
    open = team.post_trip("11:00", boat_of(1, 2))
    expect team.load_of(open) == "[3@1 4@2]"
      and stop(team.forecast()) == "3 12:20 plain late_boat until 13:00"

    claimed = team.cal.get(late).body
    expect team.change(start_at("14:00")) == "done" and team.cal.get(late).body == claimed
    expect team.load_of(open) == "[3@3 4@4]" and stop(team.forecast()) == "none"
    expect team.take_on(:cam, open) == "[3@3 4@4]"
  })
}

test "once a section is laid, a new pace runs from then, and a new start is only shown"
    with scenarios {
  with_server(() => {
    team = team_laying()
    trip = team.post_trip("09:00", boat_of(1, 3))
    expect team.take_on(:cal, trip) == "[1@1 2@2 3@3]"
    team.arrive(trip)
    team.lift([1])
    team.lay_at("12:00", 1)
    wait(2m)
    expect team.needed_at() == "12:10"
    expect team.change(pace_of(900)) == "done" and team.needed_at() == "12:15"
    expect team.change(start_at("15:00")) == "done" and team.needed_at() == "12:15"
    expect team.sue.get(team.path).text_at("starts") == at("15:00")
    expect team.change(pace_of(60)) == "done" and team.needed_at() == "12:02"
  })
}

test "a start that's left out isn't checked again, though it's over ten years old by now"
    with scenarios {
  with_server(() => {
    team = team_laying()
    long_ago = json.object().put("starts", "{Clock.now() - 24h * 3_653 + 1m}").finish()
    expect team.change(long_ago) == "done" and team.needed_at() == "{Clock.now()}"[11..16]
    wait(2m)
    expect team.change(long_ago) == "400 far_off" and team.change(pace_of(900)) == "done"
  })
}

test "a larger deck lets the vessel dig for a buried section" with scenarios {
  with_server(() => {
    team = team_laying("plain anode plain", deck_space: 1)
    trip = team.post_trip("09:00", boat_of(1, 3))
    expect team.take_on(:cal, trip) == "[1@1 101@2 2@3]"
    team.arrive(trip)
    wait(until("11:00"))
    team.lift_and("reject", 1)
    expect stop(team.forecast()) == "1 12:00 plain buried"

    expect team.change(deck_of(2)) == "done" and team.advice() == "[101,2] []"
    expect stop(team.forecast()) == "3 12:20 plain no_trip"
    team.lift([101, 2])
  })
}

test "a smaller deck leaves a claimed load alone, and takes fewer lifts" with scenarios {
  with_server(() => {
    team = team_laying(deck_space: 3)
    trip = team.post_trip("09:00", boat_of(1, 3))
    expect team.take_on(:cal, trip) == "[1@1 2@2 3@3]"
    claimed = team.cal.get(trip).body
    expect team.change(deck_of(1)) == "done" and team.cal.get(trip).body == claimed
    team.arrive(trip)
    expect team.report("lift", 1) == "done" and team.report("lift", 2) == "409 deck_full"
  })
}

test "a deck shrinks to what's on it, and no further" with scenarios {
  with_server(() => {
    team = team_laying(deck_space: 3)
    _ = team.bring_load(boat_of(1, 3))
    team.lift([1, 2])
    expect team.change(`{"seconds_per_section": 300, "deck_space": 1}`) == "409 deck_full"
    expect team.figures() == "600 12:00 3"
    expect team.change(deck_of(2)) == "done" and team.report("lift", 3) == "409 deck_full"
    expect team.report("return", 2) == "done" and team.change(deck_of(1)) == "done"
  })
}

test "a deck stays larger than its spares' total, and a larger one allows more" with scenarios {
  with_server(() => {
    team = team_laying()
    counts: List<(Str, Int)> = [("plain", 1), ("anode", 1)]
    expect team.set_spares(counts) == "400 too_many_spares"
    expect team.change(deck_of(4)) == "done" and team.set_spares(counts) == "done"

    expect team.change(`{"seconds_per_section": 300, "deck_space": 2}`) == "409 too_many_spares"
    expect team.figures() == "600 12:00 4" and team.by_type("spares_wanted") == "1 1"
    expect team.change(deck_of(3)) == "done"
    expect team.set_spares([]) == "done" and team.change(deck_of(1)) == "done"
  })
}

test "of a smaller deck and a lift or more spares at the same time, just one is taken"
    with scenarios {
  with_server(() => {
    team = team_laying()
    _ = team.bring_load(boat_of(1, 3))
    team.lift([1])
    (rival, refused) = [
      ((team.val, "POST", "{team.path}/sections/2/lift", Text("")), 409),
      ((team.sue, "PUT", "{team.path}/spares", spares_of([("plain", 1)])), 400),
    ][each(0..2)]

    statuses = at_once([(team.sue, "PATCH", team.path, deck_of(1)), rival])
    expect (statuses, team.figures(), team.by_type("on_deck"), team.by_type("spares_wanted"))
      == if statuses[0] == 204 {
        ([204, refused], "600 12:00 1", "[1] []", "0 0")
      } else if refused == 409 {
        ([409, 204], "600 12:00 2", "[1,2] []", "0 0")
      } else {
        ([409, 204], "600 12:00 2", "[1] []", "1 0")
      }
  })
}

test "changes to different figures at the same time are all kept" with scenarios {
  with_server(() => {
    team = team_laying()
    bodies = [pace_of(900), start_at("13:00"), deck_of(5)]
    expect at_once(bodies.map(body => (team.sue, "PATCH", team.path, body))) == [204, 204, 204]
    expect team.figures() == "900 13:00 5"
  })
}

test "whatever fails, new figures are saved whole or not at all, and a repeat undoes no later ones"
    with scenarios {
  with_server(() => {
    team = team_laying()
    keyed = team.sue.with_header("idempotency-key", "once")
    body = `{"seconds_per_section": 900, "deck_space": 5}`
    reply = simulate(() => keyed.patch(team.path, body))
    expect team.figures() == "900 12:00 5"
      or (reply.end is not :status(204) and team.figures() == "600 12:00 2")

    expect keyed.patch(team.path, body).status() == 204 and team.change(deck_of(3)) == "done"
    expect keyed.patch(team.path, body).status() == 204 and team.figures() == "900 12:00 3"
  })
}
