// Reads replies, and spells what they say briefly enough for a test to write out.
import json { Json }
import server/scenarios { Reply }
import ./scene { at }

// Returns "done" for a 204, or else the refusal's status and code.
pub fn outcome_of(reply: Reply) -> Text {
  if reply.status() == 204 { "done" } else { "{reply.status()} {reply.text_at("error")}" }
}

// The numbers in each of a trip's stacks, from the top down.
pub fn stacks(trip: Reply) -> List<List<Int>> {
  List.filled_by(trip.int_at("stacks.size"), stack => {
    List.filled_by(
      trip.int_at("stacks.{stack}.size"),
      depth => trip.int_at("stacks.{stack}.{depth}.number"),
    )
  })
}

// Whether a section is marked as a spare. One that isn't has no such field.
pub fn is_marked(section: json.Node) -> Bool {
  mark = section.at("spare").opt_bool()
  expect mark != false
  mark is not none
}

// A trip's stacks from the top down, such as "[1@1 3@2] [2*@1]". That's each section's number, a
// star if it's a spare, and its position.
pub fn labeled(trip: Reply) -> Text {
  shown = json.parse(trip.body)
  var piles = List<Text>()
  for stack in shown.at("stacks").items() {
    var labels = List<Text>()
    for cargo in stack.items() {
      star = if is_marked(cargo) { "*" } else { "" }
      labels.push("{cargo.at("number").int()}{star}@{cargo.at("position").int()}")
    }

    piles.push("[{labels.join(" ")}]")
  }

  piles.join(" ")
}

data ShownStop { at: Text, position: Int, kind: Text, cause: Text, trip: Text?, until: Text? }

ShownStop is Json {
  kind as "type"
  null_is_none = false
}

// A stop as its position, time, type and cause, such as "3 12:20 plain late_boat until 14:00", or
// "none". It may have no other field, except that a late boat's has to name the trip.
pub fn stop(forecast: Reply, field: Str = "first_stop") -> Text {
  if forecast.json_at(field) == "null" { return "none" }
  shown = json.decode_strict<ShownStop>(forecast.json_at(field))
  expect (shown.trip is not none) == (shown.cause == "late_boat")
  relief = shown.until.map(time => " until {minute_of(time)}") else ""
  "{shown.position} {minute_of(shown.at)} {shown.kind} {shown.cause}{relief}"
}

// A time such as "12:20". One that's past that minute, as when it follows from a lay, is "12:20+".
fn minute_of(time: Str) -> Text {
  minute = time[11..16]
  if time == at(minute) { minute } else { "{minute}+" }
}
