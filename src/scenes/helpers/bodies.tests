// The bodies of requests, as JSON.
import json
import ./scene { at, moment_at }

// The line is plain, plain, anode, plain, plain, anode. One is laid each hour from noon.
pub const north_line = """
  \{"name": "North", "deck_space": 2, "seconds_per_section": 3600, "starts": "2027-03-01T12:00:00Z",
   "types": [\{"name": "plain", "weight_kg": 10}, \{"name": "anode", "weight_kg": 15}],
   "line": [\{"type": "plain", "count": 2}, \{"type": "anode", "count": 1},
            \{"type": "plain", "count": 2}, \{"type": "anode", "count": 1}]}
  """

// A project that starts at noon. Each word of `types_in_line` is the type of one position.
pub fn project_of(
  weights: [(Str, Int)],
  types_in_line: Str,
  deck_space: Int,
  seconds_per_section: Int,
) -> Text {
  types = weights.map(((name, kg)) => json.object().put("name", name).put("weight_kg", kg).finish())
  runs = types_in_line.words().map(kind => json.object().put("type", kind).put("count", 1).finish())
  json.object()
    .put("name", "South")
    .raw_list("types", types)
    .raw_list("line", runs)
    .put("deck_space", deck_space)
    .put("seconds_per_section", seconds_per_section)
    .put("starts", at("12:00"))
    .finish()
}

// Cal's boat takes one stack of three. Cam's has room for four, but only takes 25 kg.
pub const tall_boat = `{"max_weight_kg": 100, "stacks": 1, "stack_height": 3}`
pub const light_boat = `{"max_weight_kg": 25, "stacks": 2, "stack_height": 2}`

pub fn boat_of(stack_count: Int, height: Int, kg: Int = 100_000) -> Text {
  "\{\"max_weight_kg\": {kg}, \"stacks\": {stack_count}, \"stack_height\": {height}}"
}

pub fn captain_of(boat: Str) -> Text { "\{\"role\": \"captain\", \"boat\": {boat}}" }

pub fn trip_at(time: Str, boat: Str = tall_boat) -> Text { trip_for(moment_at(time), boat) }

pub fn trip_for(arrives: Moment, boat: Str) -> Text {
  json.object().put("arrives", arrives).raw("boat", boat).finish()
}

pub fn arriving(time: Str) -> Text { arrival_of(moment_at(time)) }

pub fn arrival_of(arrives: Moment) -> Text { json.object().put("arrives", arrives).finish() }

pub fn spares_of(counts: [(Str, Int)]) -> Text {
  listed = counts.map(((kind, count)) => "\{\"type\": \"{kind}\", \"count\": {count}}")
  "\{\"spares\": [{listed.join(", ")}]}"
}

pub fn pace_of(seconds: Int) -> Text { json.object().put("seconds_per_section", seconds).finish() }

pub fn start_at(time: Str) -> Text { json.object().put("starts", at(time)).finish() }

pub fn deck_of(space: Int) -> Text { json.object().put("deck_space", space).finish() }
