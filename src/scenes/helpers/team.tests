// A project and its crew, with the steps that scenes have them take. A step that doesn't return its
// outcome has to succeed.
import json
import server/scenarios { Reply, TestClient, move_clock, wait }
import ./bodies {
  arriving, boat_of, captain_of, light_boat, north_line, project_of, spares_of, tall_boat, trip_at,
}
import ./replies { is_marked, labeled, outcome_of, stop }
import ./scene { sign_up, until, with_key }

// A project with a superintendent, a vessel and two captains. `path` begins each of its routes.
pub data Team { path: Text, sue: TestClient, val: TestClient, cal: TestClient, cam: TestClient }

pub type Captain = cal | cam

pub fn Team.captain(self, captain: Captain) -> TestClient {
  if captain is :cal { @cal } else { @cam }
}

// Setting up a project.

pub fn create_project(founder: TestClient, project: Str = north_line) -> Reply {
  with_key(founder).post("/projects", project)
}

// The port is empty. `prefix` begins each name, so that a scene can have several teams.
pub fn new_team(prefix: Str = "", project: Str = north_line) -> Team {
  sue = sign_up("{prefix}sue")
  id = create_project(sue, project.replace("North", "{prefix}North")).text_at("id")
  team = Team {
    path: "/projects/{id}",
    sue,
    val: sign_up("{prefix}val"),
    cal: sign_up("{prefix}cal"),
    cam: sign_up("{prefix}cam"),
  }

  expect sue.put("{team.path}/crew/{prefix}val", `{"role": "vessel"}`).status() == 200
  team.contract("{prefix}cal", tall_boat)
  team.contract("{prefix}cam", light_boat)
  team
}

// A team with plain sections 1 to 6 and anodes 11 to 13 in port.
pub fn stocked_team(prefix: Str = "") -> Team {
  team = new_team(prefix)
  expect team.stock("plain", [1, 2, 3, 4, 5, 6]) == "done"
    and team.stock("anode", [11, 12, 13]) == "done"
  team
}

// Sets the clock to 06:00, and then a line of these types that are laid ten minutes apart from
// noon. The port has plain from 1, anodes 101 to 108 and valves 201 to 208. Plain and valves weigh
// 9,000 kg, and both captains' boats take one stack of three.
pub fn team_laying(
  types_in_line: Str = "plain plain plain plain",
  deck_space: Int = 2,
  plain: Size = 8,
  anode_kg: Int = 9_000,
) -> Team {
  move_clock(until("06:00"))
  weights: List<(Str, Int)> = [("plain", 9_000), ("anode", anode_kg), ("valve", 9_000)]
  team = new_team(project: project_of(weights, types_in_line, deck_space, seconds_per_section: 600))
  for captain in Captain.all { team.contract(captain.name, boat_of(1, 3)) }

  expect team.stock("plain", numbers_from(1, plain)) == "done"
  expect team.stock("anode", numbers_from(101, 8)) == "done"
  expect team.stock("valve", numbers_from(201, 8)) == "done"
  team
}

pub fn numbers_from(first: Int, count: Size) -> List<Int> { List.filled_by(count, i => first + i) }

// What the superintendent does.

// Makes this member a captain, with this boat.
pub fn Team.contract(self, name: Str, boat: Str) {
  expect @sue.put("{@path}/crew/{name}", captain_of(boat)).status() == 200
}

// The path that releases someone's trip and dismisses them.
pub fn Team.dismissal(self, name: Str) -> Text { "{@path}/crew/{name}?release=true" }

pub fn Team.stock(self, kind: Str, numbers: [Int]) -> Text {
  delivery = json.object().put("type", kind).put("numbers", numbers).finish()
  outcome_of(@sue.post("{@path}/sections", delivery))
}

pub fn Team.remove(self, number: Int) -> Text {
  outcome_of(@sue.delete("{@path}/sections/{number}"))
}

pub fn Team.set_spares(self, counts: [(Str, Int)]) -> Text {
  outcome_of(@sue.put("{@path}/spares", spares_of(counts)))
}

pub fn Team.change(self, figures: Str) -> Text { outcome_of(@sue.patch(@path, figures)) }

// Posts a trip, by default for a boat like Cal's, and returns its path.
pub fn Team.post_trip(self, time: Str, boat: Str = tall_boat) -> Text {
  "{@path}/trips/{@sue.post("{@path}/trips", trip_at(time, boat)).text_at("id")}"
}

// What a captain does.

// Has a captain claim a trip with the boat and the time that were posted, and returns the load.
pub fn Team.take_on(self, captain: Captain, trip: Str) -> Text {
  posted = @sue.get(trip)
  @contract(captain.name, posted.json_at("boat"))
  labeled(@captain(captain).post("{trip}/claim", arriving(posted.text_at("arrives")[11..16])))
}

pub fn delay(client: TestClient, trip: Str, time: Str) -> Text {
  outcome_of(client.post("{trip}/delay", arriving(time)))
}

// Posts a trip for 10:00 that Cal takes on and brings alongside, and returns its path.
pub fn Team.bring_load(self, boat: Str = tall_boat) -> Text {
  trip = @post_trip("10:00", boat)
  _ = @take_on(:cal, trip)
  @arrive(trip)
  trip
}

// What the vessel does.

pub fn Team.arrive(self, trip: Str) { expect @val.post("{trip}/arrive", "").status() == 204 }

// Has the vessel report on a section.
pub fn Team.report(self, action: Str, number: Int) -> Text {
  outcome_of(@val.post("{@path}/sections/{number}/{action}", ""))
}

pub fn Team.lift(self, numbers: [Int]) {
  for number in numbers { expect @report("lift", number) == "done" }
}

pub fn Team.lift_and(self, action: Str, number: Int) {
  expect @report("lift", number) == "done" and @report(action, number) == "done"
}

pub fn Team.lay_at(self, time: Str, number: Int) {
  wait(until(time) + 1s)  // A long wait can end a moment early.
  expect @report("lay", number) == "done"
}

// What the crew can see.

pub fn Team.status_of(self, trip: Str) -> Text { @sue.get(trip).text_at("status") }

pub fn Team.load_of(self, trip: Str) -> Text { labeled(@sue.get(trip)) }

pub fn Team.place_of(self, number: Int) -> Text {
  @sue.get("{@path}/sections/{number}").text_at("place")
}

// The sections that are spares in the project's list. Each one's own route has to agree.
pub fn Team.spares(self) -> List<Int> {
  listed = json.parse(@sue.get("{@path}/sections").body)
  var numbers = List<Int>()
  for section in listed.at("sections").items() {
    if is_marked(section) { numbers.push(section.at("number").int()) }
  }

  for number in numbers {
    expect @val.get("{@path}/sections/{number}").json_at("spare") == "true"
  }

  numbers
}

// Each need as its rejected section, its type and the section that met it, such as "2 plain 3".
pub fn Team.needs(self) -> List<Text> {
  listed = json.parse(@sue.get("{@path}/replacements").body)
  var needs = List<Text>()
  for need in listed.at("replacements").items() {
    met_by = need.at("replaced_by").opt_int().map(number => "{number}") else "open"
    needs.push("{need.at("rejected").int()} {need.at("type").text()} {met_by}")
  }

  needs
}

pub fn Team.forecast(self) -> Reply { @sue.get("{@path}/forecast") }

// The stop as posted, if nobody claims, and without the overdue boats.
pub fn Team.all_stops(self) -> List<Text> {
  forecast = @forecast()
  ["first_stop", "first_stop_if_nobody_claims", "first_stop_without_overdue"].map(
    field => stop(forecast, field)
  )
}

// `next.lift` and then `next.lift_spares`.
pub fn Team.advice(self) -> Text {
  forecast = @forecast()
  "{forecast.json_at("next.lift")} {forecast.json_at("next.lift_spares")}"
}

// A field of the forecast's first two types, plain and anode, as JSON.
pub fn Team.by_type(self, field: Str) -> Text {
  forecast = @forecast()
  "{forecast.json_at("types.0.{field}")} {forecast.json_at("types.1.{field}")}"
}

// Every reply that could show or count a section.
pub fn Team.pipe_replies(self) -> List<Text> {
  ["sections", "trips", "forecast", "replacements"].map(route => @sue.get("{@path}/{route}").body)
}
