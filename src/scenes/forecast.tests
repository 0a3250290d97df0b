// The forecast's three stops. jobs.tests also acts the work out against them.
import server/scenarios { wait }
import ./helpers/bodies { arriving, boat_of, north_line, pace_of, start_at }
import ./helpers/replies { stacks, stop }
import ./helpers/scene { at, until, with_server }
import ./helpers/team { Team, delay, new_team, stocked_team, team_laying }

// Cal is due at 09:00 with the first half of a line of four, and Cam at 10:00 with the rest.
// Returns their trips' paths.
fn send_both_boats(team: Team) -> (Text, Text) {
  first = team.post_trip("09:00", boat_of(1, 2))
  expect team.take_on(:cal, first) == "[1@1 2@2]"
  second = team.post_trip("10:00", boat_of(1, 2))
  expect team.take_on(:cam, second) == "[3@3 4@4]"
  (first, second)
}

// At 10:30, Cal has brought the first half of a line of four, and Cam is overdue with the rest.
// Returns the team, and the path of Cam's trip.
fn with_cam_overdue(in_port: Size) -> (Team, Text) {
  team = team_laying(plain: in_port)
  (first, second) = send_both_boats(team)
  wait(until("09:00"))
  team.arrive(first)
  wait(until("09:30"))
  expect team.all_stops() == ["none", "none", "none"]
  wait(until("10:30"))
  (team, second)
}

test "the forecast follows stock, trips, claims and delays" with scenarios {
  with_server(() => {
    team = new_team()
    expect stop(team.forecast()) == "1 12:00 plain no_stock"
    expect team.stock("plain", [1, 2, 3, 4]) == "done"
    expect stop(team.forecast()) == "1 12:00 plain no_trip"
    (first, second) = (team.post_trip("10:00"), team.post_trip("15:00"))
    expect stop(team.forecast()) == "3 14:00 anode no_stock"
    expect team.stock("anode", [11, 12]) == "done"
    expect stop(team.forecast()) == "none"

    expect team.cal.post("{first}/claim", arriving("10:00")).status() == 200
    expect stop(team.forecast(), "first_stop_if_nobody_claims") == "4 15:00 plain no_trip"
    expect delay(team.cal, first, "13:30") == "done"
    late = team.forecast()
    expect stop(late) == "1 12:00 plain late_boat until 13:30"
    expect first.ends_with(late.text_at("first_stop.trip"))
    expect late.json_at("types.0")
      == `{"type":"plain","to_lay":4,"on_deck":[],"on_boats":2,"in_port":2,"open_replacements":0,`
        + `"spares_wanted":0,"spares_on_deck":[],"spares_on_boats":0}`

    // Cam's boat comes first and covers for the late one.
    expect stacks(team.cam.post("{second}/claim", arriving("11:00"))) == [[3], [4]]

    // That leaves the late boat's anode under two plain sections, and the deck only takes two.
    expect stop(team.forecast()) == "3 14:00 anode buried"
    team.arrive(first)
    expect team.report("lift", 1) == "done" and team.report("return", 1) == "done"
    expect stop(team.forecast()) == "5 16:00 plain no_trip"
  })
}

test "a deck that's full of other types stops the work until one is sent back" with scenarios {
  with_server(() => {
    team = new_team(project: north_line.replace(`"deck_space": 2`, `"deck_space": 1`))
    expect team.stock("plain", [1, 2, 3, 4]) == "done" and team.stock("anode", [11, 12]) == "done"
    _ = team.bring_load()
    _ = team.post_trip("11:00")
    team.lift_and("reject", 1)
    team.lift_and("return", 2)
    expect team.report("lift", 11) == "done"
    for field in ["first_stop", "first_stop_if_nobody_claims"] {
      expect team.forecast().json_at(field)
        == "\{\"at\":\"{at("12:00")}\",\"position\":1,\"type\":\"plain\",\"cause\":\"deck_full\"}"
    }

    expect team.forecast().json_at("types.1.on_deck") == "[11]"
    expect team.report("return", 11) == "done"
    expect stop(team.forecast()) == "4 15:00 plain no_trip"
  })
}

test "a rejection brings the stop forward, and the pace runs from the last lay" with scenarios {
  with_server(() => {
    team = stocked_team()
    _ = team.bring_load()
    expect stop(team.forecast()) == "4 15:00 plain no_trip"
    expect team.report("lift", 1) == "done" and team.report("reject", 1) == "done"
    expect stop(team.forecast()) == "2 13:00 plain no_trip"
    expect team.forecast().int_at("types.0.open_replacements") == 1

    expect team.report("lift", 2) == "done" and team.report("lay", 2) == "done"
    expect stop(team.forecast()) == "2 10:00+ plain no_trip"
  })
}

test "a boat that misses its time isn't counted as having arrived" with scenarios {
  with_server(() => {
    team = stocked_team()
    trip = team.post_trip("10:00")
    expect team.cal.post("{trip}/claim", arriving("10:00")).status() == 200
    wait(4h)
    overdue = team.forecast()
    expect stop(overdue) == "1 13:00+ plain late_boat"
    expect trip.ends_with(overdue.text_at("overdue_trips.0"))

    team.arrive(trip)
    expect stop(team.forecast()) == "4 16:00+ plain no_trip"
    expect team.forecast().json_at("next.lift") == "[1]"
  })
}

test "the forecast says how long an overdue boat can be waited for, until it comes" with scenarios {
  // Cam's sections count as neither afloat nor in port.
  (in_port, cause) = [(6, "no_trip"), (4, "no_stock")][each(0..2)]
  with_server(() => {
    (team, missing) = with_cam_overdue(in_port)
    expect team.all_stops() == ["none", "none", "3 12:20 plain {cause}"]

    team.arrive(missing)
    expect team.all_stops() == ["none", "none", "none"]
  })
}

test "every overdue boat is left out, and not just the first" with scenarios {
  with_server(() => {
    team = team_laying(plain: 4)
    _ = send_both_boats(team)
    wait(until("09:30"))
    expect stop(team.forecast(), "first_stop_without_overdue") == "3 12:20 plain no_stock"
    wait(until("10:30"))
    expect stop(team.forecast(), "first_stop_without_overdue") == "1 12:00 plain no_stock"
  })
}

test "no trip covers for an overdue boat until it's given a new time" with scenarios {
  with_server(() => {
    (team, missing) = with_cam_overdue(6)
    cover = team.post_trip("11:00", boat_of(1, 2))
    expect stacks(team.sue.get(cover)) == [[]]
    expect team.all_stops() == ["none", "none", "3 12:20 plain no_trip"]

    expect delay(team.sue, missing, "14:00") == "done"
    expect stacks(team.sue.get(cover)) == [[5, 6]]
    expect team.all_stops() == ["none", "3 12:20 plain late_boat until 14:00", "none"]
    expect team.forecast().text_at("first_stop_if_nobody_claims.trip")
      == team.sue.get(missing).text_at("id")
  })
}

test "the stop without an overdue boat goes by the new pace and start" with scenarios {
  with_server(() => {
    (team, _) = with_cam_overdue(6)
    for (figures, time) in [(pace_of(900), "12:30"), (start_at("13:00"), "13:30")] {
      expect team.change(figures) == "done"
      expect stop(team.forecast(), "first_stop_without_overdue") == "3 {time} plain no_trip"
    }
  })
}
