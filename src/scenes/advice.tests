// Which lifts the forecast advises.
import json
import server/scenarios { wait }
import ./helpers/bodies { arriving, boat_of }
import ./helpers/replies { stop }
import ./helpers/scene { until, with_server }
import ./helpers/team { team_laying }

test "of two boats that are loaded equally far, the vessel is advised to use the last claimed"
    with scenarios {
  with_server(() => {
    team = team_laying("plain plain", plain: 4)
    first = team.post_trip("11:00", boat_of(1, 2))
    expect team.take_on(:cal, first) == "[1@1 2@2]"
    expect team.cal.post("{first}/delay", arriving("14:00")).status() == 204
    expect team.take_on(:cam, team.post_trip("11:00", boat_of(1, 2))) == "[3@1 4@2]"

    // It makes no difference which of them comes first.
    for new_time in ["10:00", "11:00", "11:30"] {
      expect team.cal.post("{first}/delay", arriving(new_time)).status() == 204
      expect team.forecast().json_at("next.lift") == "[3]"
    }
  })
}

test "the vessel isn't advised to dig for a section that an open trip is to bring" with scenarios {
  with_server(() => {
    team = team_laying("plain anode plain valve valve anode")
    expect team.set_spares([("plain", 1)]) == "done"
    (open, canceled) =
      (team.post_trip("09:00", boat_of(1, 1)), team.post_trip("10:00", boat_of(1, 1)))
    early = team.post_trip("11:00", boat_of(2, 3))
    expect team.take_on(:cal, early) == "[2@3 201@4 102@6] [3*@3 202@5]"
    expect team.sue.delete(canceled).status() == 204
    team.arrive(early)
    team.lift_and("reject", 2)
    expect team.load_of(open) == "[1@1]" and stop(team.forecast()) == "6 12:50 anode no_trip"
    expect team.advice() == "[] []"

    expect team.take_on(:cam, open) == "[1@1]" and team.advice() == "[1] []"
    team.arrive(open)
    for i, number in [1, 102, 3, 201, 202] {
      forecast = team.forecast()
      team.lift(json.decode<List<Int>>(forecast.json_at("next.lift")))
      team.lift(json.decode<List<Int>>(forecast.json_at("next.lift_spares")))
      team.lay_at("12:{i}0", number)
    }

    expect stop(team.forecast()) == "6 12:50+ anode no_trip"
  })
}

test "advice waits while an open trip has the next section, and returns when that lapses or goes"
    with scenarios {
  with_server(() => {
    team = team_laying("plain anode plain")
    (open, early) = (team.post_trip("09:00", boat_of(1, 2)), team.post_trip("10:00", boat_of(1, 1)))
    expect team.take_on(:cal, early) == "[2@3]"
    team.arrive(early)
    expect team.set_spares([("anode", 1)]) == "done"
    expect team.load_of(open) == "[1@1 101@2]" and stop(team.forecast()) == "none"
    expect stop(team.forecast(), "first_stop_if_nobody_claims") == "2 12:10 anode no_trip"
    expect team.advice() == "[] []"

    if each(false, true) {
      expect team.sue.delete(open).status() == 204
    } else {
      wait(until("09:00") + 1s)
      expect team.sue.get(open).text_at("status") == "lapsed"
    }

    expect team.advice() == "[2] []"
  })
}

test "spares aren't lifted either, while an open trip has the next section" with scenarios {
  with_server(() => {
    team = team_laying(deck_space: 3)
    expect team.set_spares([("plain", 2)]) == "done"
    first = team.post_trip("09:00", boat_of(3, 1))
    expect team.take_on(:cal, first) == "[1@1] [2*@1] [3*@1]"
    team.arrive(first)
    open = team.post_trip("10:00", boat_of(1, 4))
    expect team.load_of(open) == "[4@2 5@3 6@4]" and team.advice() == "[1] [2,3]"

    team.lift_and("reject", 1)
    expect team.load_of(open) == "[4@1 5@2 6@3 7@4]" and team.advice() == "[] []"
    expect team.take_on(:cam, open) == "[4@1 5@2 6@3 7@4]" and team.advice() == "[4] [2,3]"
  })
}

// The owner has said to keep the order in which boats are tried, so README.md gives this as a
// limit.
test "an early boat or a late lay can lead to a jam, which returning what's in the way clears"
    with scenarios {
  is_boat_early = each(false, true)
  with_server(() => {
    team = team_laying("anode plain valve anode", deck_space: 1)
    second = team.post_trip("12:15", boat_of(2, 2))
    expect team.take_on(:cal, second) == "[101@1 201@3] [1@2 102@4]"
    first = team.post_trip("11:00", boat_of(1, 3))
    expect team.take_on(:cam, first) == "[103@1 2@2 202@3]" and stop(team.forecast()) == "none"

    team.arrive(first)
    team.lift([103])
    team.lay_at(if is_boat_early { "12:00" } else { "12:06" }, 103)
    if is_boat_early { team.arrive(second) }
    jam = if is_boat_early { "3 12:20+ valve buried" } else { "3 12:26+ valve buried" }
    expect team.advice() == "[1] []" and stop(team.forecast()) == jam

    if not is_boat_early { team.arrive(second) }
    team.lift_and("lay", 1)
    expect team.advice() == "[] []"
    team.lift_and("return", 2)
    expect team.advice() == "[202] []" and stop(team.forecast()) == "none"
  })
}
