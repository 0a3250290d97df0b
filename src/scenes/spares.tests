// Setting the counts of spares, and how spares are loaded, lifted and used.
import server/scenarios { kill, start, wait }
import ./helpers/bodies { arriving, boat_of, deck_of, spares_of }
import ./helpers/replies { stop }
import ./helpers/scene { at_once, sign_up, until, with_server }
import ./helpers/team { Team, team_laying }

// One plain spare is wanted, on a deck of 2. Cal has arrived with it, in a stack of three.
fn with_a_spare_alongside(types: Str = "plain plain plain plain") -> Team {
  team = team_laying(types)
  expect team.set_spares([("plain", 1)]) == "done"
  trip = team.post_trip("09:00", boat_of(1, 3))
  expect team.take_on(:cal, trip) == "[1@1 2*@1 3@2]"
  team.arrive(trip)
  team
}

test "the superintendent sets the spares, and each list replaces the last" with scenarios {
  with_server(() => {
    team = team_laying("plain anode", deck_space: 3)
    expect team.by_type("spares_wanted") == "0 0"
    expect team.set_spares([("plain", 1), ("anode", 1)]) == "done"

    most = Int.max_value()
    expect team.set_spares([("plain", 2), ("anode", 1)]) == "400 too_many_spares"
    expect team.set_spares([("plain", most), ("anode", most)]) == "400 too_many_spares"
    expect team.set_spares([("plain", 0), ("bend", 1)]) == "400 unknown_type"
    expect team.set_spares([("", 3)]) == "400 unknown_type"
    expect team.set_spares([("plain", 0), ("plain", 0)]) == "400 duplicate_type"
    for body in [
      spares_of([("plain", -1)]),
      `{"spares": [{"type": "plain", "count": 0.5}]}`,
      "\{}",
    ] {
      expect team.sue.put("{team.path}/spares", body).status() == 400
    }

    for (person, status) in [(team.val, 403), (team.cal, 403), (sign_up("eve"), 404)] {
      expect person.put("{team.path}/spares", spares_of([])).status() == status
    }

    kill()
    start([])
    expect team.by_type("spares_wanted") == "1 1"
    expect team.set_spares([("anode", 2)]) == "done" and team.by_type("spares_wanted") == "0 2"
    expect team.set_spares([]) == "done" and team.by_type("spares_wanted") == "0 0"
  })
}

test "spares are loaded and lifted, and keep the work going after a rejection" with scenarios {
  with_server(() => {
    team = team_laying("plain plain anode plain", deck_space: 3, anode_kg: 11_000)
    expect team.set_spares([("plain", 1), ("anode", 1)]) == "done"
    (trip, offered) = (team.post_trip("09:00", boat_of(2, 3)), "[1@1 3@2 102*@3] [2*@1 101@3 4@4]")
    expect team.load_of(trip) == offered and team.cal.get(trip).int_at("weight_kg") == 58_000
    expect team.spares() == [] and team.by_type("spares_on_boats") == "0 0"

    expect team.take_on(:cal, trip) == offered
    expect team.spares() == [2, 102] and team.by_type("spares_on_boats") == "1 1"
    expect team.by_type("on_boats") == "4 2" and team.advice() == "[1] [2]"

    team.arrive(trip)
    wait(until("11:00"))
    team.lift([1, 2])
    expect team.report("reject", 1) == "done"
    kill()
    start([])
    expect team.by_type("on_deck") == "[2] []" and team.by_type("spares_on_deck") == "[2] []"
    expect team.advice() == "[3] []" and team.all_stops() == ["none", "none", "none"]

    team.lift_and("reject", 3)
    expect team.advice() == "[101,4] []" and team.needs() == ["1 plain open", "3 plain open"]
    expect stop(team.forecast()) == "4 12:30 plain no_trip"

    // A spare is rejected like any section.
    expect team.report("reject", 2) == "done" and team.spares() == [102] and team.needs().size == 3
  })
}

test "a spare isn't replaced until it has really gone" with scenarios {
  with_server(() => {
    team = with_a_spare_alongside()
    open = team.post_trip("12:15", boat_of(1, 3))
    expect team.load_of(open) == "[4@3 5@4]"
    team.lift([1, 2])
    expect team.report("reject", 1) == "done"
    expect team.load_of(open) == "[4@3 5@4]" and stop(team.forecast()) == "none"

    team.lift([3])
    team.lay_at("12:00", 3)
    team.lay_at("12:10", 2)
    expect team.spares() == [] and team.load_of(open) == "[4@3 5*@3 6@4]"
  })
}

// The owner has said that a spare doesn't give way.
test "laying a spare can push a section off an open trip, but not off a claimed one"
    with scenarios {
  is_claimed = each(false, true)
  with_server(() => {
    team = with_a_spare_alongside("plain plain plain anode")
    next = team.post_trip("12:15", boat_of(1, 2))
    team.lift([1, 2])
    expect team.report("reject", 1) == "done"
    expect team.load_of(next) == "[4@3 101@4]" and stop(team.forecast()) == "none"
    if is_claimed { expect team.take_on(:cam, next) == "[4@3 101@4]" }

    team.lift([3])
    team.lay_at("12:00", 3)
    team.lay_at("12:10", 2)
    expect (team.load_of(next), stop(team.forecast()))
      == if is_claimed { ("[4@3 101@4]", "none") } else { ("[4@3 5*@3]", "4 12:30+ anode no_trip") }
  })
}

test "the stop without an overdue boat counts on the other boats' spares" with scenarios {
  with_server(() => {
    team = with_a_spare_alongside()
    expect team.take_on(:cam, team.post_trip("10:00", boat_of(1, 3))) == "[4@3 5@4]"
    wait(until("10:30"))
    expect team.all_stops() == ["none", "none", "4 12:30 plain no_trip"]
  })
}

test "a claim fixes its spares until it's released, though the count is lowered" with scenarios {
  with_server(() => {
    team = team_laying(deck_space: 3)
    expect team.set_spares([("plain", 2)]) == "done"
    first = team.post_trip("09:00", boat_of(1, 4, kg: 20_000))
    (second, full) = (team.post_trip("10:00", boat_of(1, 4)), "[3@2 4*@2 5@3 6@4]")
    expect team.load_of(first) == "[1@1 2*@1]" and team.load_of(second) == full
    expect team.take_on(:cam, second) == full and team.load_of(first) == "[1@1 2*@1]"

    expect team.set_spares([]) == "done"
    expect team.load_of(second) == full and team.load_of(first) == "[1@1]" and team.spares() == [4]
    expect team.cam.post("{second}/release", "").status() == 204 and team.spares() == []
    expect team.load_of(first) == "[1@1 2@2]" and team.load_of(second) == "[3@3 4@4]"
  })
}

test "a spare takes room on its boat, and on deck until it's returned" with scenarios {
  with_server(() => {
    team = team_laying("plain anode")
    first = team.post_trip("09:00", boat_of(1, 2))
    expect team.load_of(first) == "[1@1 101@2]" and stop(team.forecast()) == "none"
    expect team.set_spares([("plain", 1)]) == "done"
    expect team.load_of(first) == "[1@1 2*@1]" and stop(team.forecast()) == "2 12:10 anode no_trip"
    expect team.take_on(:cal, first) == "[1@1 2*@1]"

    expect team.set_spares([("anode", 1)]) == "done"
    second = team.post_trip("12:05", boat_of(1, 2))
    expect team.load_of(second) == "[101@2]"
    team.arrive(first)
    team.lift([1, 2])
    team.lay_at("12:00", 1)
    expect team.spares() == [2] and team.report("return", 2) == "done"
    expect team.spares() == [] and team.load_of(second) == "[101@2 102*@2]"
  })
}

test "a spare counts against a smaller deck once it's there, but not while it's on a boat"
    with scenarios {
  with_server(() => {
    team = with_a_spare_alongside()
    expect team.advice() == "[1] [2]" and team.set_spares([]) == "done"
    expect team.change(deck_of(1)) == "done" and team.advice() == "[1] []" and team.spares() == [2]

    expect team.change(deck_of(2)) == "done" and team.set_spares([("plain", 1)]) == "done"
    team.lift([1, 2])
    expect team.change(deck_of(1)) == "409 deck_full"
    expect team.set_spares([]) == "done" and team.change(deck_of(1)) == "409 deck_full"
  })
}

test "with nothing else to lay, the vessel is advised to dig for a spare" with scenarios {
  with_server(() => {
    team = team_laying("plain plain plain", deck_space: 3, plain: 3)
    expect team.set_spares([("plain", 2)]) == "done"
    trip = team.post_trip("09:00", boat_of(2, 2))
    expect stop(team.forecast()) == "none" and team.take_on(:cal, trip) == "[1@1 3*@1] [2*@1]"
    expect team.advice() == "[1] [2,3]" and stop(team.forecast()) == "none"

    team.arrive(trip)
    wait(until("11:00"))
    team.lift_and("reject", 1)
    expect team.advice() == "[3] [2]"
    expect stop(team.forecast()) == "3 12:20 plain no_stock"

    team.lift([3, 2])
    expect team.by_type("spares_on_deck") == "[2,3] []" and team.advice() == "[] []"
  })
}

test "claims and a new count at the same time don't bring more spares than were wanted"
    with scenarios {
  with_server(() => {
    team = team_laying("plain plain plain plain plain", deck_space: 3)
    expect team.set_spares([("plain", 1)]) == "done"

    // Each captain asks to be first, and so to be the one who brings the spares.
    (first, second) = (team.post_trip("09:00"), team.post_trip("10:00"))
    statuses = at_once([
      (team.cal, "POST", "{first}/claim", arriving("08:00")),
      (team.cam, "POST", "{second}/claim", arriving("07:00")),
      (team.sue, "PUT", "{team.path}/spares", spares_of([("plain", 2)])),
    ])

    expect statuses == [200, 200, 204] and 1 <= team.spares().size <= 2
    expect "{team.load_of(first)}{team.load_of(second)}".count("*") == team.spares().size
  })
}
