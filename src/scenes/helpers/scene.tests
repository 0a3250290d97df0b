// Runs the real server on a simulated network, disk and clock, and calls it.
import tasks
import time
import server/scenarios { TestClient, anonymous, as_user }
import /src/main

pub const the_key = "a-key-of-just-twenty"

pub const with_a_key = "FOUNDER_KEY={the_key}"

pub fn with_server(scenario: fn()) { scenarios.run(main.main, settings: [with_a_key], scenario) }

pub fn sign_up(name: Str) -> TestClient {
  as_user(name).with_login(anonymous().post("/join", "name={name}&password={name}+password", :form))
}

pub fn with_key(client: TestClient, key: Str = the_key) -> TestClient {
  client.with_header("Founder-Key", key)
}

// Scenes begin just after 09:00 on this day.
pub fn at(time: Str) -> Text { "2027-03-01T{time}:00.000Z" }

pub fn moment_at(time_of_day: Str) -> Moment {
  time.parse(at(time_of_day)) else panic("that's no time")
}

pub fn until(time_of_day: Str) -> Duration { moment_at(time_of_day) - Clock.now() }

// Makes these calls at the same time, and returns their statuses.
pub fn at_once(calls: [(TestClient, Str, Text, Text)]) -> List<Int> {
  simulate(only: [], () => tasks.map_index(calls.size, i => {
    (client, method, path, body) = calls[i]
    client.call(method, path, body).status()
  }))
}
