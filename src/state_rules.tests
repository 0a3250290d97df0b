// These tests break each rule in `State.rules` on purpose. The routes never do, so nothing else
// would notice if a rule were weakened.

fn appoint(edit state: State, name: Str, role: Role) {
  state.crew.put(("p", name), Private("p", CrewMember { name, role }))
}

// Project p has sue as its superintendent and val as its vessel. Section 1 is in port, 2 is on
// cal's boat, 3 and 4 fill the deck, and 5 was rejected.
fn example() -> State {
  var state = State {}
  project = Project {
    name: "North",
    types: [
      SectionType { name: "plain", weight_kg: 10 },
      SectionType { name: "anode", weight_kg: 15 },
    ],
    line: [Run { kind: 0, count: 2 }, Run { kind: 1, count: 1 }],
    deck_space: 2,
    seconds_per_section: 60,
    starts: Moment.epoch(),
  }

  state.projects.put("p", Private("p", project))
  appoint(edit state, "sue", :superintendent)
  appoint(edit state, "val", :vessel)
  appoint(edit state, "cal", :captain(boat))
  put_section(edit state, 1, :port)
  put_section(edit state, 2, :boat("t"))
  put_sailing(edit state, [2])
  put_section(edit state, 3, :deck)
  put_section(edit state, 4, :deck, kind: 1)
  put_section(edit state, 5, :rejected)
  put_need(edit state, 5)
  state
}

// Returns the name or message of the rule that this edit of the example breaks, or "" if it's
// allowed.
fn broken_by(user_id: Str, make_edit: fn(edit State)) -> Text {
  broken_in(example(), user_id, make_edit)
}

fn broken_in(before: State, user_id: Str, make_edit: fn(edit State)) -> Text {
  var after = copy before, tx = saved_state.fake_tx(user_id, Moment.epoch())
  make_edit(edit after)
  saved_state.run_rules(before, after, edit tx)
  if tx.broken_rule is some(rule) { "{rule.text()}" } else { "" }
}

fn edit_project(edit state: State, change: fn(edit Project)) {
  var project = state.project(private_rows.read_as("p"))
  change(edit project)
  state.replace_project("p", project)
}

fn broken_by_editing(user_id: Str, change: fn(edit Project)) -> Text {
  broken_by(user_id, state => edit_project(edit state, change))
}

test "a project's line is fixed, as are its name and types" {
  expect broken_by("sue", state => state.projects.remove("p")).contains("line is fixed")
  expect broken_by_editing("sue", it => it.line[0].count = 3).contains("line is fixed")
  expect broken_by_editing("sue", it => it.types[1].weight_kg = 1).contains("line is fixed")
  expect broken_by_editing("sue", it => it.name = "South").contains("line is fixed")
}

test "only a superintendent changes a project's figures" {
  for name in people {
    for broken in [
      broken_by_editing(name, it => it.seconds_per_section = 90),
      broken_by_editing(name, it => it.starts += 1h),
      broken_by_editing(name, it => it.deck_space = 3),
    ] {
      expect if name == "sue" { broken == "" } else { broken.contains("project's figures") }
    }
  }
}

test "new figures leave every trip and its claimed load alone" {
  expect broken_by("sue", state => {
    edit_project(edit state, it => it.starts += 1h)
    put_release(edit state)
  }).contains("load alone")
}

test "only a superintendent changes the crew, and never their own place" {
  expect broken_by("sue", state => appoint(edit state, "bo", :vessel)) == ""
  for (actor, name) in [("val", "bo"), ("bo", "bo"), ("sue", "sue")] {
    expect broken_by(actor, state => appoint(edit state, name, :vessel))
      .contains("changes the crew")
  }
}

test "projects and crews have quotas" {
  expect broken_by("sue", state => state.created.put("sue", 20)) == ""
  expect broken_by("sue", state => state.created.put("sue", 21)).contains("many projects")
  expect broken_by("sue", state => for i in 0..197 { appoint(edit state, "{i}", :vessel) }) == ""
  expect broken_by("sue", state => for i in 0..198 { appoint(edit state, "{i}", :vessel) })
    .contains("full")
}

fn put_counts(edit state: State, by_kind: List<line.SpareCount>) {
  state.spare_counts.put("p", Private("p", SpareCounts { by_kind }))
}

test "only a superintendent sets the spares, and they leave room on deck" {
  expect broken_by("sue", state => put_counts(edit state, [0, 1])) == ""
  expect broken_by("sue", state => put_counts(edit state, [1, 1])).contains("sets the spares")
  for name in ["val", "cal", "bo"] {
    expect broken_by(name, state => put_counts(edit state, [0, 1])).contains("sets the spares")
  }
}

test "a deck doesn't shrink to its spares' total" {
  var roomy = example()
  edit_project(edit roomy, it => it.deck_space = 4)
  put_counts(edit roomy, [1, 1])
  expect broken_in(roomy, "sue", state => edit_project(edit state, it => it.deck_space = 3)) == ""
  expect broken_in(roomy, "sue", state => edit_project(edit state, it => it.deck_space = 2))
    .contains("leave room")
}

fn put_section(
  edit state: State,
  number: Int,
  place: Place,
  kind: Kind = 0,
  is_spare: Bool = false,
) {
  state.sections.put(("p", number), Private("p", Section { kind, place, is_spare }))
}

test "a section is removed only from port, and only moves as pipe can" {
  expect broken_by("sue", state => put_section(edit state, 9, :port)) == ""
  expect broken_by("sue", state => state.sections.remove(("p", 1))) == ""
  expect broken_by("sue", state => put_section(edit state, 1, :port, kind: 1))
    .contains("moves as pipe can")

  given_away = Private("q", Section { kind: 0, place: :port })
  for number in [1, 9] {
    expect broken_by("sue", state => state.sections.put(("p", number), given_away))
      .contains("moves as pipe can")
  }

  var one_laid = example()
  put_laid(edit one_laid, 3, 1)
  for number in 2..=5 {
    expect broken_in(one_laid, "sue", state => state.sections.remove(("p", number)))
      .contains("only from port")
  }
}

const boat = Boat { max_weight_kg: 100, stacks: 1, stack_height: 3 }

// Saves trip t as claimed by cal, with these sections listed in its load.
fn put_sailing(
  edit state: State,
  numbers: [line.Number],
  built_for: Boat = boat,
  weight_kg: line.Kilograms = 10,
  spares: List<line.Number> = [],
) {
  var stacked = Load(built_for)
  for i, number in numbers {
    is_spare = spares.has(number)
    expect stacked.add(load.Cargo { number, kind: 0, weight_kg, position: i + 1, is_spare })
  }

  sailing = Sailing { captain: "cal", turn: "1", arrives: Moment.epoch(), load: stacked }
  state.trips.put(("p", "t"), Private("p", Trip { posted_for: Moment.epoch(), boat, sailing }))
}

test "a load lists just the sections that are on its boat" {
  expect broken_by("cal", state => {
    put_section(edit state, 1, :boat("t"))
    put_sailing(edit state, [1, 2])
  }) == ""

  for numbers in [List<line.Number>(), [1, 2], [2, 2]] {
    expect broken_by("cal", state => put_sailing(edit state, numbers)).contains("lists just")
  }

  expect broken_by("cal", state => put_section(edit state, 1, :boat("t"))).contains("lists just")
  expect broken_by("cal", state => put_section(edit state, 2, :port)).contains("lists just")
  expect broken_by("cal", state => state.trips.remove(("p", "t"))).contains("lists just")
}

test "a load is built from its captain's boat and its sections' weights" {
  larger = Boat { ..boat, stack_height: 4 }
  expect broken_by("cal", state => put_sailing(edit state, [2], built_for: larger))
    .contains("built")
  expect broken_by("cal", state => put_sailing(edit state, [2], weight_kg: 9)).contains("built")
  expect broken_by("sue", state => appoint(edit state, "cal", :captain(larger))).contains("built")
}

fn put_laid(edit state: State, number: Int, position: Size) {
  put_section(edit state, number, :laid(position))
  state.progress.put("p", Private("p", Progress { laid: position, last_laid_at: Moment.epoch() }))
}

test "the line is laid one section at a time, in its order" {
  expect broken_by("val", state => {
    put_laid(edit state, 3, 1)
    put_need(edit state, 5, replaced_by: 3)
  }) == ""

  expect broken_by("val", state => put_laid(edit state, 3, 2)).contains("in its order")
  expect broken_by("val", state => put_laid(edit state, 1, 1)).contains("moves as pipe can")
  expect broken_by("val", state => put_section(edit state, 3, :laid(1))).contains("in its order")
  expect broken_by("val", state => {
    put_laid(edit state, 3, 1)
    put_section(edit state, 3, :deck)
    put_section(edit state, 4, :laid(1), kind: 1)
  }).contains("in its order")
}

test "the deck holds no more than it has room for" {
  expect broken_by("val", state => {
    put_section(edit state, 2, :deck)
    state.trips.remove(("p", "t"))
  }).contains("has room for")

  expect broken_by_editing("sue", it => it.deck_space = 1).contains("has room for")
}

// Has cal add section 1 to the load, as a spare.
fn put_claimed_spare(edit state: State, spares: List<line.Number> = [1]) {
  put_section(edit state, 1, :boat("t"), is_spare: true)
  put_sailing(edit state, [2, 1], spares: spares)
}

fn with_one_spare_wanted() -> State {
  var state = example()
  put_counts(edit state, [1, 0])
  state
}

test "no new spare takes its type past its count" {
  expect broken_by("cal", state => put_claimed_spare(edit state)).contains("past its count")
  expect broken_in(with_one_spare_wanted(), "cal", state => put_claimed_spare(edit state)) == ""

  var on_deck = with_one_spare_wanted(), afloat = with_one_spare_wanted()
  put_section(edit on_deck, 3, :deck, is_spare: true)
  expect broken_in(on_deck, "cal", state => put_claimed_spare(edit state))
    .contains("past its count")
  put_section(edit afloat, 2, :boat("t"), is_spare: true)
  expect broken_in(afloat, "cal", state => put_claimed_spare(edit state, [1, 2]))
    .contains("past its count")
}

test "a spare is one from its claim until it's laid, rejected or back in port" {
  wanted = with_one_spare_wanted()
  expect broken_in(wanted, "cal", state => put_claimed_spare(edit state, [])).contains("built")
  expect broken_in(wanted, "sue", state => put_section(edit state, 9, :port, is_spare: true))
    .contains("from its claim")
  expect broken_in(wanted, "val", state => put_section(edit state, 3, :deck, is_spare: true))
    .contains("from its claim")

  var kept = example()
  put_section(edit kept, 3, :deck, is_spare: true)
  expect broken_in(kept, "val", state => put_section(edit state, 3, :port)) == ""
  expect broken_in(kept, "val", state => put_section(edit state, 3, :deck))
    .contains("from its claim")
  expect broken_in(kept, "val", state => put_section(edit state, 3, :port, is_spare: true))
    .contains("from its claim")
}

fn put_need(
  edit state: State,
  number: Int,
  kind: Kind = 0,
  age: Duration = 0s,
  replaced_by: Int? = none,
) {
  need = Replacement { kind, rejected_at: Moment.epoch() - age, replaced_by }
  state.replacements.put(("p", number), Private("p", need))
}

test "a rejected section has exactly one replacement need" {
  expect broken_by("val", state => {
    put_section(edit state, 3, :rejected)
    put_need(edit state, 3)
  }) == ""

  expect broken_by("val", state => put_section(edit state, 3, :rejected)).contains("exactly one")
  expect broken_by("val", state => put_need(edit state, 3)).contains("exactly one")
  expect broken_by("val", state => state.replacements.remove(("p", 5))).contains("exactly one")
  expect broken_by("val", state => put_section(edit state, 5, :deck)).contains("moves as pipe can")
}

test "a new need is open, and has its section's type and the time of the rejection" {
  needs: List<(Kind, Duration, Int?, Bool)> = [
    (1, 0s, none, true),
    (0, 0s, none, false),
    (1, 1s, none, false),
    (1, 0s, 3, false),
  ]

  for (kind, age, replaced_by, is_allowed) in needs {
    broken = broken_by("val", state => {
      put_section(edit state, 4, :rejected, kind: 1)
      put_need(edit state, 4, kind, age, replaced_by)
    })

    expect if is_allowed { broken == "" } else { broken.contains("exactly one") }
  }
}

// The example, whose need 5 is now the newest. Need 6 is older, 7 is for an anode, and 8 was met.
fn with_more_needs() -> State {
  var state = example()
  put_need(edit state, 6, age: 1h)
  put_need(edit state, 7, kind: 1, age: 2h)
  put_need(edit state, 8, age: 3h, replaced_by: 9)
  state
}

// Lays section 3, and says that it met these needs.
fn broken_by_meeting(numbers: [Int]) -> Text {
  broken_in(with_more_needs(), "val", state => {
    put_laid(edit state, 3, 1)
    for number in numbers {
      _ = state.replacements.update(("p", number), row => {
        need = row.read(private_rows.read_as("p")) else panic("it isn't p's")
        row = Private("p", Replacement { ..need, replaced_by: 3 })
      })
    }
  })
}

test "a need is met once, by the next section of its type to be laid, oldest first" {
  expect broken_by_meeting([6]) == ""
  for numbers in [List<Int>(), [5], [7], [8], [5, 6], [6, 7], [6, 8]] {
    expect broken_by_meeting(numbers).contains("met once")
  }

  expect broken_by("val", state => put_need(edit state, 5, replaced_by: 3)).contains("met once")
  expect broken_by("val", state => put_need(edit state, 5, kind: 1)).contains("met once")
  expect broken_by("val", state => {
    put_laid(edit state, 3, 1)
    put_need(edit state, 5, age: 1h, replaced_by: 3)
  }).contains("met once")

  expect broken_in(with_more_needs(), "val", state => put_need(edit state, 8, age: 3h))
    .contains("met once")
}

// The example's crew, a second captain and a stranger.
const people: List<Text> = ["sue", "val", "cal", "cam", "bo"]

// Those who may make this edit. Everyone else has to be refused because it isn't their job.
fn allowed_in(start: State, make_edit: fn(edit State)) -> List<Text> {
  var before = copy start
  appoint(edit before, "cam", :captain(boat))
  people.filter(name => {
    broken = broken_in(before, name, make_edit)
    expect broken == "" or broken.contains("own job")
    broken == ""
  })
}

fn put_open_trip(edit state: State, id: Str) {
  state.trips.put(("p", id), Private("p", Trip { posted_for: Moment.epoch(), boat }))
}

fn edit_sailing(edit state: State, change: fn(edit Sailing)) {
  var sailing = state.sailing(private_rows.read_as("p"), "t") else panic("t isn't claimed")
  change(edit sailing)
  state.trips.put(("p", "t"), Private("p", Trip { posted_for: Moment.epoch(), boat, sailing }))
}

fn put_release(edit state: State) {
  put_section(edit state, 2, :port)
  put_open_trip(edit state, "t")
}

test "each of the crew does only their own job" {
  at_sea = example()
  expect allowed_in(at_sea, state => put_section(edit state, 9, :port)) == ["sue"]
  expect allowed_in(at_sea, state => state.sections.remove(("p", 1))) == ["sue"]
  expect allowed_in(at_sea, state => put_open_trip(edit state, "u")) == ["sue"]
  expect allowed_in(at_sea, state => edit_sailing(edit state, it => it.arrives += 1h))
    == ["sue", "cal"]
  expect allowed_in(at_sea, put_release) == ["sue", "cal"]
  expect allowed_in(at_sea, state => edit_sailing(edit state, it => it.captain = "cam")).is_empty()
  expect allowed_in(at_sea, state => edit_sailing(edit state, it => it.is_alongside = true))
    == ["val"]
  expect allowed_in(at_sea, state => put_section(edit state, 3, :port)) == ["val"]
  expect allowed_in(at_sea, state => {
    put_section(edit state, 3, :rejected)
    put_need(edit state, 3)
  }) == ["val"]

  var unclaimed = example()
  put_release(edit unclaimed)
  expect allowed_in(unclaimed, state => state.trips.remove(("p", "t"))) == ["sue"]
  expect allowed_in(unclaimed, state => {
    put_section(edit state, 2, :boat("t"))
    put_sailing(edit state, [2])
  }) == ["cal"]

  var alongside = example()
  put_section(edit alongside, 3, :port)
  edit_sailing(edit alongside, it => it.is_alongside = true)
  expect allowed_in(alongside, state => edit_sailing(edit state, it => it.is_alongside = false))
    == ["sue"]
  for (place, allowed) in [(Place.deck, "val"), (:port, "sue cal")] {
    expect allowed_in(alongside, state => {
      put_section(edit state, 2, place)
      state.trips.remove(("p", "t"))
    }).join(" ") == allowed
  }
}
