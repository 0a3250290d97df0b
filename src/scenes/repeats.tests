// Writes that are repeated under an `Idempotency-Key`.
import tasks
import server/scenarios
import ./helpers/bodies { arriving, boat_of, captain_of, tall_boat, trip_at }
import ./helpers/replies { labeled, stacks }
import ./helpers/scene { sign_up, with_server }
import ./helpers/team { create_project, stocked_team, team_laying }

test "whatever fails, a report that's retried under its key takes effect once" with scenarios {
  with_server(() => {
    team = stocked_team()
    _ = team.bring_load()
    expect team.report("lift", 1) == "done" and team.report("lift", 2) == "done"
    next = team.post_trip("11:00")
    calls = [
      (team.val, "{team.path}/sections/1/reject", ""),
      (team.val, "{team.path}/sections/2/lay", ""),
      (team.cam, "{next}/claim", arriving("09:30")),
    ].map(((client, path, body)) => (client.with_header("idempotency-key", path), path, body))

    replies = simulate(() => tasks.map_index(3, i => calls[i].0.post(calls[i].1, calls[i].2)))
    if replies[0].end is :status(204) { expect team.place_of(1) == "rejected" }
    if replies[1].end is :status(204) { expect team.place_of(2) == "laid" }
    if replies[2].end is :status(200) { expect stacks(team.cam.get(next)) == stacks(replies[2]) }

    expect calls.map(((client, path, body)) => client.post(path, body).status()) == [204, 204, 200]
    expect team.sue.get("{team.path}/replacements").int_at("replacements.size") == 1
    expect team.forecast().int_at("laid") == 1 and team.forecast().int_at("types.0.on_boats") == 2
  })
}

test "a stranger's project doesn't keep a captain from the reply to a claim" with scenarios {
  with_server(() => {
    (team, eve) = (stocked_team(), sign_up("eve"))
    (trip, cal) = (team.post_trip("10:00"), team.cal.with_header("idempotency-key", "once"))
    expect stacks(cal.post("{trip}/claim", arriving("10:00"))) == [[1, 2, 11]]

    elsewhere = create_project(eve).text_at("id")
    expect eve.put("/projects/{elsewhere}/crew/cal", `{"role": "vessel"}`).status() == 200
    retry = cal.post("{trip}/claim", arriving("10:00"))
    expect retry.status() == 200 and stacks(retry) == [[1, 2, 11]]
  })
}

test "a repeat gets its first reply for just as long as its caller has that job" with scenarios {
  with_server(() => {
    (team, eve) = (stocked_team(), sign_up("eve"))
    (boss, trip) = (sign_up("boss"), team.post_trip("10:00"))
    expect team.sue.put("{team.path}/crew/boss", `{"role": "superintendent"}`).status() == 200
    elsewhere = "/projects/{create_project(eve).text_at("id")}"

    // These are the writes whose replies show something of the project.
    (name, client, method, path, body) = [
      ("cal", team.cal, "POST", "{trip}/claim", arriving("10:00")),
      ("sue", team.sue, "POST", "{team.path}/trips", trip_at("11:00")),
      ("sue", team.sue, "PUT", "{team.path}/crew/cam", captain_of(tall_boat)),
    ][each(0..3)]
    keyed = client.with_header("idempotency-key", "once")
    first = keyed.call(method, path, body)
    expect first.status() < 300

    expect eve.put("{elsewhere}/crew/{name}", `{"role": "vessel"}`).status() == 200
    expect keyed.call(method, path, body).body == first.body
    expect eve.delete("{elsewhere}/crew/{name}").status() == 204
    expect keyed.call(method, path, body).body == first.body

    if name == "cal" { expect boss.post("{trip}/release", "").status() == 204 }
    expect boss.put("{team.path}/crew/{name}", `{"role": "vessel"}`).status() == 200
    expect keyed.call(method, path, body).text_at("error") == "not_allowed"
    expect boss.delete("{team.path}/crew/{name}").status() == 204
    expect keyed.call(method, path, body).text_at("error") == "not_found"
  })
}

test "after a removal, a repeat gets its first reply and changes nothing" with scenarios {
  with_server(() => {
    team = team_laying()
    (trip, mistyped) = (team.post_trip("09:00", boat_of(1, 3)), "{team.path}/sections/0")
    calls = [
      (team.sue, "POST", "{team.path}/sections", Text(`{"type": "plain", "numbers": [0]}`)),
      (team.cal, "POST", "{trip}/claim", arriving("09:00")),
      (team.cal, "POST", "{trip}/release", ""),
      (team.sue, "DELETE", mistyped, ""),
    ].map(((client, method, path, body)) => {
      (client.with_header("idempotency-key", path), method, path, body)
    })

    replies = calls.map(((client, method, path, body)) => client.call(method, path, body))
    expect labeled(replies[1]) == "[0@1 1@2 2@3]" and team.stock("anode", [0]) == "done"
    before = team.pipe_replies()
    for i, (client, method, path, body) in calls {
      repeat = client.call(method, path, body)
      expect repeat.status() == replies[i].status() and repeat.body == replies[i].body
      expect team.pipe_replies() == before
    }
  })
}
