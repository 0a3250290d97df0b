// Entering sections in port, listing them and removing them.
import server/scenarios { kill, start }
import ./helpers/bodies { arriving, boat_of }
import ./helpers/scene { at_once, sign_up, with_server }
import ./helpers/team { Team, create_project, new_team, numbers_from, team_laying }

test "a number is given to one section, and a delivery that repeats one adds nothing"
    with scenarios {
  with_server(() => {
    team = new_team()
    expect team.stock("plain", [1, 2]) == "done"
    expect team.stock("anode", [3, 2]) == "409 number_taken"
    expect team.stock("anode", [4, 4]) == "409 number_taken"
    expect team.stock("tee", [5]) == "400 unknown_type"
    expect team.place_of(2) == "port"

    first = team.val.get("{team.path}/sections?limit=1")
    second = team.val.get("{team.path}/sections?from={first.text_at("next").percent_encode()}")
    expect first.int_at("sections.0.number") == 1
    expect second.int_at("sections.size") == 1 and second.text_at("sections.0.type") == "plain"
  })
}

test "a section that's removed from port is as if it had never been entered" with scenarios {
  with_server(() => {
    team = team_laying()
    other = Team { ..team, path: "/projects/{create_project(team.sue).text_at("id")}" }
    trip = team.post_trip("09:00", boat_of(1, 4))
    (before, mistyped) = (team.pipe_replies(), "{team.path}/sections/0")
    expect team.stock("plain", [0]) == "done" and other.stock("plain", [0]) == "done"
    expect team.load_of(trip) == "[0@1 1@2 2@3 3@4]"

    for (person, status) in [(team.val, 403), (team.cal, 403), (sign_up("eve"), 404)] {
      expect person.delete(mistyped).status() == status and team.place_of(0) == "port"
    }

    expect team.remove(0) == "done"
    kill()
    start([])
    expect team.pipe_replies() == before and team.load_of(trip) == "[1@1 2@2 3@3 4@4]"
    expect team.by_type("in_port") == "8 8" and team.needs() == []
    expect team.sue.get(mistyped).status() == 404 and team.remove(0) == "404 not_found"
    expect other.place_of(0) == "port"
    expect team.stock("anode", [0]) == "done" and team.sue.get(mistyped).text_at("type") == "anode"
  })
}

test "only a section that's in port is removed, and that leaves the needs alone" with scenarios {
  with_server(() => {
    team = team_laying()
    trip = team.post_trip("09:00", boat_of(1, 4))
    expect team.take_on(:cal, trip) == "[1@1 2@2 3@3 4@4]"
    team.arrive(trip)
    team.lift_and("lay", 1)
    team.lift_and("reject", 2)
    team.lift([3])
    before = team.pipe_replies()
    for number in 1..=4 { expect team.remove(number) == "409 not_in_port" }
    expect team.pipe_replies() == before

    expect team.report("return", 3) == "done" and team.remove(3) == "done"
    expect team.cal.post("{trip}/release", "").status() == 204 and team.remove(4) == "done"
    expect team.needs() == ["2 plain open"] and team.by_type("in_port") == "4 8"
  })
}

test "a section that's claimed and removed at the same time is either in the load or gone"
    with scenarios {
  with_server(() => {
    team = team_laying()
    trip = team.post_trip("09:00", boat_of(1, 3))
    statuses = at_once([
      (team.cal, "POST", "{trip}/claim", arriving("09:00")),
      (team.sue, "DELETE", "{team.path}/sections/2", ""),
    ])

    expect (statuses, team.load_of(trip), team.sue.get("{team.path}/sections/2").status())
      == if statuses[1] == 204 {
        ([200, 204], "[1@1 3@2 4@3]", 404)
      } else {
        ([200, 409], "[1@1 2@2 3@3]", 200)
      }
  })
}

test "a list of sections goes on past those that were removed since its last page" with scenarios {
  with_server(() => {
    team = team_laying()
    from = team.sue.get("{team.path}/sections?limit=2").text_at("next").percent_encode()
    expect team.remove(2) == "done" and team.remove(3) == "done"
    expect team.sue.get("{team.path}/sections?from={from}").int_at("sections.0.number") == 4
  })
}

test "a delivery has 1 to 5,000 numbers, of up to 15 digits" with scenarios {
  with_server(() => {
    (team, largest) = (team_laying(), 999_999_999_999_999)
    refused: List<List<Int>> = [[9, -1], [9, largest + 1], [], numbers_from(1_000, 5_001)]
    for numbers in refused { expect team.stock("plain", numbers).starts_with("400 ") }
    expect team.by_type("in_port") == "8 8"

    expect team.stock("plain", [largest]) == "done"
    expect team.sue.get("{team.path}/sections/{largest}").json_at("number") == "999999999999999"
    expect team.stock("plain", numbers_from(1_000, 5_000)) == "done"
    expect team.by_type("in_port") == "5009 8"
  })
}
