// Creating a project, and the key that it takes.
import server/scenarios { anonymous, checkpoint, count_writes_containing, start }
import /src/main
import ./helpers/bodies { arriving, north_line, trip_at }
import ./helpers/replies { outcome_of, stacks }
import ./helpers/scene { sign_up, the_key, with_key, with_server }
import ./helpers/team { create_project, stocked_team }

test "a project is refused unless its line makes sense" with scenarios {
  with_server(() => {
    sue = sign_up("sue")
    expect create_project(sue).status() == 201
    expect create_project(anonymous()).status() == 401

    for (from, to, code) in [
      (`"name": "anode"`, `"name": "plain"`, "duplicate_type"),
      (`"type": "anode"`, `"type": "tee"`, "unknown_type"),
      (`"count": 2`, `"count": 50000`, "too_long"),
      (`"count": 2`, `"count": 0`, "count"),
      (`"deck_space": 2`, `"deck_space": 0`, "deck_space"),
      ("2027-", "9999-", "far_off"),
    ] {
      reply = create_project(sue, north_line.replace(from, to))
      expect reply.status() == 400 and reply.contains(code)
    }
  })
}

test "a project isn't created without the key, or without signing in" with scenarios {
  with_server(() => {
    (eve, since) = (sign_up("eve"), checkpoint())
    wrong_keys: List<Text> = [the_key[..19], "{the_key}x", the_key.upper_ascii(), ""]
    for sender in [eve, with_key(with_key(eve, "a"), "b")]
        + wrong_keys.map(key => with_key(eve, key)) {
      // The key is checked before the body is read.
      for body in [north_line, "not JSON"] {
        refusal = sender.post("/projects", body)
        expect outcome_of(refusal) == "403 not_allowed" and not refusal.contains(the_key[..19])
      }
    }

    expect eve.get("/projects").int_at("projects.size") == 0
    expect create_project(anonymous()).status() == 401
    expect since.places_reached(the_key[..19]) == []
  })
}

test "a repeat needs the key too, and it's good for nothing else and kept nowhere" with scenarios {
  with_server(() => {
    since = checkpoint()
    (sue, eve, _) = (sign_up("sue"), sign_up("eve"), sign_up("val"))
    keyed = sue.with_header("Idempotency-Key", "once")
    (first, repeat) = (create_project(keyed), create_project(keyed))
    expect first.status() == 201 and repeat.text_at("id") == first.text_at("id")
    expect outcome_of(keyed.post("/projects", north_line)) == "403 not_allowed"

    path = "/projects/{first.text_at("id")}"
    expect sue.put("{path}/crew/val", `{"role": "vessel"}`).status() == 200
    expect sue.post("{path}/sections", `{"type": "plain", "numbers": [1]}`).status() == 204
    expect sue.post("{path}/trips", trip_at("10:00")).status() == 201
    expect with_key(eve).get(path).status() == 404

    expect not first.contains(the_key) and not repeat.contains(the_key)
    start([])
    expect since.places_reached(the_key) == [] and since.was_logged("POST /projects")
    expect count_writes_containing(the_key) == 0 and count_writes_containing("North") > 0
  })
}

test "with an empty key, projects carry on but nobody creates one" with scenarios {
  with_server(() => {
    team = stocked_team()
    start(["FOUNDER_KEY="])
    expect stacks(team.cal.post("{team.post_trip("10:00")}/claim", arriving("10:00")))
      == [[1, 2, 11]]
    for sender in [with_key(team.sue), with_key(team.sue, ""), team.sue] {
      expect outcome_of(sender.post("/projects", north_line)) == "403 not_allowed"
    }
  })
}

test "the server doesn't start with a key of under 20 characters" with scenarios {
  keys: List<Text> = ["~", the_key[..19], "é".repeat(19)]
  key = keys[each(0..3)]
  scenarios.run(main.main, autostart: false, settings: ["FOUNDER_KEY={key}"], () => {
    ended = scenarios.run_command("")
    said = ended.stdout + ended.stderr
    expect ended.exit_code == 2 and not said.contains(key)
    expect said.contains("FOUNDER_KEY") and said.contains("at least 20 characters")

    start(["FOUNDER_KEY={"é".repeat(20)}"])
    expect with_key(sign_up("sue"), "é".repeat(20)).post("/projects", north_line).status() == 201
  })
}
