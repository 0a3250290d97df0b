// These tests run the real server on a simulated network, disk and clock.
import server/scenarios { TestClient, anonymous, as_user }

fn with_server(scenario: fn()) { scenarios.run(main, scenario) }

fn sign_up(name: Str) -> TestClient {
  as_user(name).with_login(anonymous().post("/join", "name={name}&password={name}+password", :form))
}

// Scenes begin just after 09:00 on this day.
fn at(time: Str) -> Text { "2027-03-01T{time}:00.000Z" }

// The line is plain, plain, anode, plain, plain, anode. One is laid each hour from noon.
const north_line = """
  \{"name": "North", "deck_space": 2, "seconds_per_section": 3600, "starts": "2027-03-01T12:00:00Z",
   "types": [\{"name": "plain", "weight_kg": 10}, \{"name": "anode", "weight_kg": 15}],
   "line": [\{"type": "plain", "count": 2}, \{"type": "anode", "count": 1},
            \{"type": "plain", "count": 2}, \{"type": "anode", "count": 1}]}
  """

test "a project is refused unless its line makes sense" with scenarios {
  with_server(() => {
    sue = sign_up("sue")
    expect sue.post("/projects", north_line).status() == 201
    expect anonymous().post("/projects", north_line).status() == 401

    for (from, to, code) in [
      (`"name": "anode"`, `"name": "plain"`, "duplicate_type"),
      (`"type": "anode"`, `"type": "tee"`, "unknown_type"),
      (`"count": 2`, `"count": 50000`, "too_long"),
      (`"count": 2`, `"count": 0`, "count"),
      (`"deck_space": 2`, `"deck_space": 0`, "deck_space"),
      ("2027-", "9999-", "far_off"),
    ] {
      reply = sue.post("/projects", north_line.replace(from, to))
      expect reply.status() == 400 and reply.contains(code)
    }
  })
}
