// The vessel's reports, and the replacement needs that its rejections leave.
import tasks
import server/scenarios { wait }
import ./helpers/bodies { arriving, boat_of }
import ./helpers/replies { outcome_of, stacks }
import ./helpers/scene { with_server }
import ./helpers/team { stocked_team, team_laying }

test "pipe goes from the top of a stack to the deck, and is laid in the line's order"
    with scenarios {
  with_server(() => {
    team = stocked_team()
    trip = team.post_trip("10:00")
    expect team.val.post("{trip}/arrive", "").text_at("error") == "unclaimed"
    expect team.report("lift", 1) == "409 not_on_boat"
    expect stacks(team.cal.post("{trip}/claim", arriving("10:00"))) == [[1, 2, 11]]
    expect team.report("lift", 1) == "409 not_alongside"
    team.arrive(trip)
    expect team.cal.post("{trip}/delay", arriving("11:00")).text_at("error") == "alongside"

    for (action, number, outcome) in [
      ("lay", 1, "409 not_on_deck"),
      ("lift", 2, "409 buried"),
      ("lift", 1, "done"),
      ("lift", 2, "done"),
      ("lift", 11, "409 deck_full"),
      ("lay", 2, "done"),
      ("lay", 2, "409 not_on_deck"),
      ("lift", 11, "done"),
      ("lay", 11, "409 wrong_type"),
      ("lay", 1, "done"),
      ("return", 1, "409 not_on_deck"),
      ("return", 11, "done"),
    ] {
      expect team.report(action, number) == outcome
    }

    expect team.val.get("{team.path}/sections/1").int_at("position") == 2
    expect team.cal.get(trip).status() == 404
    expect stacks(team.cal.get(team.bring_load())) == [[11, 3, 4]]
  })
}

test "a boat that's sent back takes the rest of its load to port" with scenarios {
  with_server(() => {
    team = stocked_team()
    trip = team.bring_load()
    expect team.report("lift", 1) == "done"
    expect team.sue.post("{trip}/release", "").status() == 204
    expect [1, 2, 11].map(number => team.place_of(number)) == ["deck", "port", "port"]
    expect team.sue.get(trip).status() == 404
  })
}

test "a rejection leaves one need, which the next trip carries and the next lay meets"
    with scenarios {
  with_server(() => {
    team = stocked_team()
    _ = team.bring_load()
    next = team.post_trip("11:00")
    expect stacks(team.cal.get(next)) == [[3, 4, 12]]
    expect team.report("reject", 1) == "409 not_on_deck"
    expect team.report("lift", 1) == "done"

    outcomes = simulate(only: [], () => tasks.map_index(3, _ => team.report("reject", 1)))
    expect outcomes.sorted() == ["409 not_on_deck", "409 not_on_deck", "done"]
    expect team.place_of(1) == "rejected" and team.report("lay", 1) == "409 not_on_deck"

    needs = team.sue.get("{team.path}/replacements")
    expect needs.int_at("replacements.size") == 1 and needs.int_at("replacements.0.rejected") == 1
    expect needs.text_at("replacements.0.type") == "plain" and not needs.contains("replaced_by")
    expect stacks(team.cal.get(next)) == [[3, 4, 5]]
    expect team.cal.get(next).int_at("stacks.0.0.position") == 1

    expect team.report("lift", 2) == "done" and team.report("lay", 2) == "done"
    expect team.sue.get("{team.path}/replacements").int_at("replacements.0.replaced_by") == 2
  })
}

test "a lay meets the oldest open need of its own type, and a need is met only once"
    with scenarios {
  with_server(() => {
    team = stocked_team()
    _ = team.bring_load()

    // The anode's need is the oldest, and the older plain one has the higher number.
    expect team.report("lift", 1) == "done" and team.report("lift", 2) == "done"
    expect team.report("return", 1) == "done"
    team.lift_and("reject", 11)
    wait(1m)
    expect team.report("reject", 2) == "done"
    wait(1m)
    expect stacks(team.cal.get(team.bring_load())) == [[1, 3, 12]]
    team.lift_and("reject", 1)
    expect team.needs() == ["1 plain open", "2 plain open", "11 anode open"]
    expect team.forecast().int_at("types.0.open_replacements") == 2

    team.lift_and("lay", 3)
    expect team.needs() == ["1 plain open", "2 plain 3", "11 anode open"]
    expect team.report("lift", 12) == "done"
    expect stacks(team.cal.get(team.bring_load())) == [[4, 5, 6]]
    team.lift_and("lay", 4)
    expect team.needs() == ["1 plain 4", "2 plain 3", "11 anode open"]
    expect [0, 1].map(kind => team.forecast().int_at("types.{kind}.open_replacements")) == [0, 1]

    expect team.report("lay", 12) == "done"
    team.lift_and("lay", 5)
    expect team.needs() == ["1 plain 4", "2 plain 3", "11 anode 12"]
    expect [0, 1].map(kind => team.forecast().int_at("types.{kind}.open_replacements")) == [0, 0]
  })
}

test "a section that's reported laid and rejected at once ends up as just one of those"
    with scenarios {
  with_server(() => {
    team = stocked_team()
    _ = team.bring_load()
    expect team.report("lift", 1) == "done"
    outcomes =
      simulate(only: [], () => tasks.map_index(2, i => team.report(["lay", "reject"][i], 1)))
    expect outcomes.sorted() == ["409 not_on_deck", "done"]

    needs = team.sue.get("{team.path}/replacements").int_at("replacements.size")
    expect (team.place_of(1), needs)
      == if outcomes[0] == "done" { ("laid", 0) } else { ("rejected", 1) }
  })
}

test "once the line is finished, nothing more is laid or loaded, and a new need stays open"
    with scenarios {
  with_server(() => {
    team = team_laying("plain anode")
    expect team.set_spares([("plain", 1)]) == "done"
    trip = team.post_trip("09:00", boat_of(1, 3))
    expect team.take_on(:cal, trip) == "[1@1 2*@1 101@2]"
    team.arrive(trip)
    team.lift([1, 2])
    expect team.report("lay", 1) == "done"
    team.lift_and("lay", 101)
    expect team.forecast().int_at("laid") == 2 and team.forecast().json_at("next") == "null"
    expect team.all_stops() == ["none", "none", "none"]

    expect team.report("lay", 2) == "409 finished" and team.place_of(2) == "deck"
    expect team.report("reject", 2) == "done" and team.needs() == ["2 plain open"]

    needless = team.post_trip("10:00", boat_of(1, 3))
    expect team.load_of(needless) == "[]"
    expect outcome_of(team.cal.post("{needless}/claim", arriving("10:00")))
      == "409 nothing_to_carry"
  })
}

test "needs are listed by their sections' numbers, a page at a time" with scenarios {
  with_server(() => {
    team = team_laying()
    trip = team.post_trip("09:00", boat_of(3, 1))
    expect team.take_on(:cal, trip) == "[1@1] [2@2] [3@3]"
    team.arrive(trip)
    for number in [3, 1, 2] { team.lift_and("reject", number) }

    list = "{team.path}/replacements"
    first = team.sue.get("{list}?limit=2")
    expect first.int_at("replacements.size") == 2
    expect [0, 1].map(i => first.int_at("replacements.{i}.rejected")) == [1, 2]

    last = team.sue.get("{list}?limit=2&from={first.text_at("next").percent_encode()}")
    expect last.int_at("replacements.size") == 1 and last.int_at("replacements.0.rejected") == 3
    expect not last.body.contains(`"next"`)
    expect [200, 0, 201].map(limit => team.sue.get("{list}?limit={limit}").status())
      == [200, 400, 400]
  })
}
