// These tests break each rule in `State.rules` on purpose. The routes never do, so nothing else
// would notice if a rule were weakened.

fn appoint(edit state: State, name: Str, role: Role) {
  state.crew.put(("p", name), Private("p", CrewMember { name, role }))
}

// Project p, whose superintendent is sue and whose vessel is val.
fn example() -> State {
  var state = State {}
  project = Project {
    name: "North",
    types: [
      SectionType { name: "plain", weight_kg: 10 },
      SectionType { name: "anode", weight_kg: 15 },
    ],
    line: [Run { kind: 0, count: 2 }, Run { kind: 1, count: 1 }],
    deck_space: 2,
    seconds_per_section: 60,
    starts: Moment.epoch(),
  }

  state.projects.put("p", Private("p", project))
  appoint(edit state, "sue", :superintendent)
  appoint(edit state, "val", :vessel)
  put_section(edit state, 1, :port)
  state
}

// Returns the name or message of the rule that this edit of the example breaks, or "" if it's
// allowed.
fn broken_by(user_id: Str, make_edit: fn(edit State)) -> Text {
  before = example()
  var after = copy before, tx = saved_state.fake_tx(user_id, Moment.epoch())
  make_edit(edit after)
  saved_state.run_rules(before, after, edit tx)
  if tx.broken_rule is some(rule) { "{rule.text()}" } else { "" }
}

test "a project's line is fixed" {
  expect broken_by("sue", state => state.projects.remove("p")).contains("line is fixed")
}

test "only a superintendent changes the crew, and never their own place" {
  expect broken_by("sue", state => appoint(edit state, "bo", :vessel)) == ""
  for (actor, name) in [("val", "bo"), ("bo", "bo"), ("sue", "sue")] {
    expect broken_by(actor, state => appoint(edit state, name, :vessel))
      .contains("changes the crew")
  }
}

test "projects and crews have quotas" {
  expect broken_by("sue", state => state.created.put("sue", 20)) == ""
  expect broken_by("sue", state => state.created.put("sue", 21)).contains("many projects")
  expect broken_by("sue", state => for i in 0..198 { appoint(edit state, "{i}", :vessel) }) == ""
  expect broken_by("sue", state => for i in 0..199 { appoint(edit state, "{i}", :vessel) })
    .contains("full")
}

fn put_section(edit state: State, number: Int, place: Place, kind: Kind = 0) {
  state.sections.put(("p", number), Private("p", Section { kind, place }))
}

test "a section is never lost or replaced" {
  expect broken_by("sue", state => put_section(edit state, 9, :port)) == ""
  expect broken_by("sue", state => state.sections.remove(("p", 1))).contains("never lost")
  expect broken_by("sue", state => put_section(edit state, 1, :port, kind: 1))
    .contains("never lost")
}
