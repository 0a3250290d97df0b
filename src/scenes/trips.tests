// The board: posting trips, claiming them and delaying them.
import tasks
import server/scenarios { kill, start, wait }
import ./helpers/bodies { arriving, boat_of, captain_of, tall_boat, trip_at }
import ./helpers/replies { labeled, outcome_of, stacks, stop }
import ./helpers/scene { at, at_once, until, with_server }
import ./helpers/team { delay, stocked_team, team_laying }

test "unclaimed loads follow the line, and move up when a trip is canceled or lapses"
    with scenarios {
  with_server(() => {
    team = stocked_team()
    (third, first, second) =
      (team.post_trip("13:00"), team.post_trip("10:00"), team.post_trip("11:00"))
    expect stacks(team.cal.get(first)) == [[1, 2, 11]]
    expect stacks(team.cal.get(second)) == [[3, 4, 12]]
    expect stacks(team.cal.get(third)) == [[]]
    expect team.cal.get("{team.path}/trips").text_at("trips.2.arrives") == at("13:00")
    expect team.place_of(1) == "port"

    expect team.sue.delete(first).status() == 204
    expect stacks(team.cal.get(second)) == [[1, 2, 11]]

    wait(2h)
    expect team.cal.get(second).text_at("status") == "lapsed"
    expect stacks(team.cal.get(second)) == [[]] and stacks(team.cal.get(third)) == [[1, 2, 11]]
    expect team.sue.post("{team.path}/trips", trip_at("10:00")).status() == 400
  })
}

test "a claimed load suits the captain's boat, and the next trip takes what it left"
    with scenarios {
  with_server(() => {
    team = stocked_team()
    (first, second) = (team.post_trip("10:00"), team.post_trip("11:00"))
    expect stacks(team.cam.post("{first}/claim", arriving("10:30"))) == [[1], [2]]
    expect stacks(team.cal.get(second)) == [[11, 3, 4]]
    expect team.place_of(2) == "boat" and team.place_of(11) == "port"

    expect team.cal.post("{first}/claim", arriving("10:00")).text_at("error") == "claimed"
    expect team.cam.post("{second}/claim", arriving("11:00")).text_at("error") == "has_trip"
    expect team.sue.delete(first).status() == 409
    expect team.sue.put("{team.path}/crew/cam", captain_of(tall_boat)).status() == 409
    expect team.sue.delete("{team.path}/crew/cam").status() == 409

    kill()
    start([])
    expect team.val.get(first).text_at("captain") == "cam"
    expect team.cal.post("{first}/release", "").status() == 403
    expect team.cam.post("{first}/release", "").status() == 204
    expect team.place_of(2) == "port" and stacks(team.cal.get(first)) == [[1, 2, 11]]
  })
}

test "a boat that isn't needed gets no trip" with scenarios {
  with_server(() => {
    team = stocked_team()
    (_, _, third) = (team.post_trip("10:00"), team.post_trip("11:00"), team.post_trip("12:00"))
    expect team.cal.post("{third}/claim", arriving("12:00")).text_at("error") == "nothing_to_carry"
    expect stacks(team.cal.post("{third}/claim", arriving("09:30"))) == [[1, 2, 11]]
  })
}

test "of two captains who claim a trip at once, one gets it" with scenarios {
  with_server(() => {
    team = stocked_team()
    (trip, captains) = (team.post_trip("10:00"), [team.cal, team.cam])
    claims = captains.map(captain => (captain, "POST", "{trip}/claim", arriving("10:00")))
    expect at_once(claims).sorted() == [200, 409]
  })
}

test "captains who claim two trips at once get different sections" with scenarios {
  with_server(() => {
    team = stocked_team()
    (paths, captains) = ([team.post_trip("10:00"), team.post_trip("11:00")], [team.cal, team.cam])
    replies = simulate(only: [], () => {
      tasks.map_index(2, i => captains[i].post("{paths[i]}/claim", arriving("10:00")))
    })

    expect replies.map(reply => stacks(reply)) == [[[1, 2, 11]], [[3], [4]]]
  })
}

test "a delay leaves the claimed load alone, and an unclaimed trip covers for it" with scenarios {
  with_server(() => {
    team = stocked_team()
    (first, second) = (team.post_trip("10:00"), team.post_trip("11:00"))
    expect team.cal.post("{first}/claim", arriving("10:00")).status() == 200
    expect team.cam.post("{first}/delay", arriving("14:00")).status() == 403
    expect team.cal.post("{first}/delay", arriving("08:00")).status() == 400
    expect delay(team.cal, first, "15:00") == "done"
    expect stacks(team.cal.get(first)) == [[1, 2, 11]]
    expect team.cal.get(second).int_at("stacks.0.0.position") == 1
  })
}

test "a superintendent's delay takes back a mistaken arrival" with scenarios {
  with_server(() => {
    team = team_laying()
    expect team.take_on(:cam, team.post_trip("09:00", boat_of(1, 2))) == "[1@1 2@2]"
    trip = team.post_trip("14:00", boat_of(1, 2))
    expect team.take_on(:cal, trip) == "[3@3 4@4]"
    (at_sea, foretold) = (team.sue.get(trip), team.forecast())
    team.arrive(trip)
    expect stop(team.forecast()) == "none"

    for (person, time, outcome) in [
      (team.cal, "14:00", "409 alongside"),
      (team.cal, "05:00", "409 alongside"),
      (team.cam, "14:00", "403 not_allowed"),
      (team.val, "14:00", "403 not_allowed"),
      (team.sue, "05:00", "400 in_the_past"),
    ] {
      expect delay(person, trip, time) == outcome and team.status_of(trip) == "alongside"
    }

    far_off = team.sue.post("{trip}/delay", `{"arrives": "2038-03-01T12:00:00Z"}`)
    expect outcome_of(far_off) == "400 far_off" and team.status_of(trip) == "alongside"

    expect delay(team.sue, trip, "14:00") == "done"
    kill()
    start([])
    expect team.sue.get(trip).body == at_sea.body and team.forecast().body == foretold.body
    expect team.status_of(trip) == "claimed" and team.report("lift", 3) == "409 not_alongside"
    expect stop(team.forecast()) == "3 12:20 plain late_boat until 14:00"
    expect team.load_of(team.post_trip("11:00", boat_of(1, 2))) == "[5@3 6@4]"

    expect delay(team.cal, trip, "07:00") == "done"
    wait(until("07:30"))
    expect team.status_of(trip) == "overdue"
    team.arrive(trip)
  })
}

test "a boat can be put back at sea after some of its load has been lifted" with scenarios {
  with_server(() => {
    team = team_laying()
    trip = team.post_trip("09:00", boat_of(1, 2))
    expect team.take_on(:cal, trip) == "[1@1 2@2]"
    team.arrive(trip)
    team.lift([1])
    expect delay(team.sue, trip, "13:00") == "done"
    expect team.place_of(1) == "deck" and team.status_of(trip) == "claimed"
    expect team.load_of(trip) == "[2@2]"
      and stop(team.forecast()) == "2 12:10 plain late_boat until 13:00"

    expect outcome_of(team.sue.post("{trip}/release", "")) == "done"
    expect team.status_of(trip) == "open" and team.sue.get(trip).text_at("arrives") == at("09:00")
    expect team.load_of(trip) == "[2@2 3@3]"
  })
}

test "a lapsed trip can be claimed for a new time, and lapses again if it's released"
    with scenarios {
  with_server(() => {
    team = team_laying()
    trip = team.post_trip("09:00", boat_of(1, 2))
    wait(until("09:02"))
    expect team.status_of(trip) == "lapsed" and team.load_of(trip) == "[]"
    expect stop(team.forecast()) == "1 12:00 plain no_trip"

    team.contract("cal", boat_of(1, 2))
    expect labeled(team.cal.post("{trip}/claim", arriving("11:00"))) == "[1@1 2@2]"
    expect team.status_of(trip) == "claimed" and stop(team.forecast()) == "3 12:20 plain no_trip"

    expect outcome_of(team.cal.post("{trip}/release", "")) == "done"
    expect team.status_of(trip) == "lapsed" and team.sue.get(trip).text_at("arrives") == at("09:00")
    expect team.load_of(trip) == "[]" and team.place_of(1) == "port"
  })
}

test "trips for the same time keep the order of their posting, whichever is claimed"
    with scenarios {
  with_server(() => {
    team = team_laying()
    trips = [1, 2, 1].map(height => team.post_trip("10:00", boat_of(1, height)))
    board = team.cal.get("{team.path}/trips")
    expect board.int_at("trips.size") == 3
    for i, trip in trips {
      expect trip == "{team.path}/trips/{board.text_at("trips.{i}.id")}"
    }

    loads: List<Text> = ["[1@1]", "[2@2 3@3]", "[4@4]"]
    expect trips.map(trip => team.load_of(trip)) == loads
    expect team.take_on(:cal, trips[1]) == loads[1]
    expect trips.map(trip => team.load_of(trip)) == loads

    expect delay(team.sue, trips[0], "11:00") == "409 unclaimed"
    expect outcome_of(team.sue.post("{trips[0]}/release", "")) == "409 unclaimed"
  })
}
