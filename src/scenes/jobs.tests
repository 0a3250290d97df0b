// Whole jobs, drawn or chosen, which are acted out on both the server and the model.
import json
import time
import server/scenarios { wait }
import /src/load
import ./helpers/bodies { arrival_of, project_of }
import ./helpers/model { Action, Few, Hours, Model, Pick, PipeType }
import ./helpers/replies { stop }
import ./helpers/scene { moment_at, sign_up, with_server }
import ./helpers/team { Team, new_team, numbers_from, stocked_team }

type Actions = List<Action> where it.size <= 24
type DrawnLine = List<PipeType> where 1 <= it.size <= 10
type Stock = Int where 1 <= it <= 9
type Height = Int where 1 <= it <= 4

data DrawnTrip { hours: Hours, stacks: Few, height: Height, tens_of_kg: Stock }

type DrawnTrips = List<DrawnTrip> where 1 <= it.size <= 4
type DrawnSpares = List<PipeType> where it.size <= 2
type History = List<Action> where it.size <= 8

// A drawn project: its line, deck and stock, what has happened so far, and the trips still open.
data Job {
  line: DrawnLine,
  deck_space: Few,
  plain: Stock,
  anodes: Stock,
  history: History,
  trips: DrawnTrips,
  is_claimed_last_first: Bool,
  spares: DrawnSpares = [],  // as many of these as the deck allows
}

fn drawn_trip(hours: Hours, stacks: Few = 1, height: Height = 3) -> DrawnTrip {
  DrawnTrip { hours, stacks, height, tens_of_kg: 9 }
}

fn Job.set_up(self) -> Model {
  weights: List<(Str, Int)> = [("plain", 10), ("anode", 15)]
  types_in_line = @line.map(kind => kind.name).join(" ")
  project = project_of(weights, types_in_line, @deck_space, seconds_per_section: 3_600)
  team = new_team(project: project)
  (plain, anodes) = (numbers_from(1, @plain), numbers_from(11, @anodes))
  expect team.stock("plain", plain) == "done" and team.stock("anode", anodes) == "done"

  var model = Model {
    team,
    port: plain + anodes,
    line: @line.map(kind => Text(kind.name)),
    deck_space: @deck_space,
    starts: moment_at("12:00"),
  }

  spares = @spares.first_items(@deck_space - 1)
  if not spares.is_empty() {
    model.want_spares(spares.count(kind => kind is :plain), spares.count(kind => kind is :anode))
  }

  for action in @history { model.act(action) }

  for DrawnTrip { hours, stacks: count, height, tens_of_kg } in @trips {
    boat =
      json.encode(load.Boat { max_weight_kg: 10 * tens_of_kg, stacks: count, stack_height: height })
    expect team.sue.get(model.post(hours, boat)).json_at("boat") == boat
  }

  model.receive_due_boats()
  model
}

// Claims the open trips, acts the work out against `first_stop`, and returns that stop.
fn Job.act_out(self) -> Text {
  var model = @set_up()
  foretold = model.team.forecast()
  model.expect_safe_loads()
  model.claim_as_posted(@is_claimed_last_first)
  model.expect_true_forecast(foretold, "first_stop")
  model.expect_same_places()
  stop(foretold)
}

// Gives each open trip to a new captain who has just the boat and the time that were posted. Each
// has to get the load that the board showed before any of them claimed.
fn Model.claim_as_posted(edit self, is_last_first: Bool) {
  board = @team.sue.get("{@team.path}/trips")
  var ids = List.filled_by(board.int_at("trips.size"), i => board.text_at("trips.{i}.id"))
  if is_last_first { ids.reverse() }

  shown = ids.map(id => @team.sue.get("{@team.path}/trips/{id}"))
  for i, trip in shown.filter(each => each.text_at("status") == "open") {
    (name, path) = ("extra{i}", "{@team.path}/trips/{trip.text_at("id")}")
    captain = sign_up(name)
    @team.contract(name, trip.json_at("boat"))

    arrives = time.parse(trip.text_at("arrives")) else panic("that's no time")
    reply = captain.post("{path}/claim", arrival_of(arrives))
    if trip.int_at("weight_kg") == 0 {
      expect reply.text_at("error") == "nothing_to_carry"
    } else {
      expect reply.json_at("stacks") == trip.json_at("stacks")
      @load(name, path, arrives, reply)
    }
  }
}

// Lets a claimed boat miss its time and never come. Returns false if none is at sea.
fn Model.lose_a_boat(edit self, pick: Pick) -> Bool {
  at_sea = @boats.keys().filter(captain => @boats.get(captain)?.is_here == false)
  if at_sea.is_empty() { return false }
  lost = @boats.swap_remove(at_sea[pick % at_sea.size]) else panic("it was just listed")
  expect @team.sue.post("{lost.path}/delay", arrival_of(Clock.now() + 1s)).status() == 204
  wait(2s)
  true
}

// The open trips as the board shows them.
fn Team.open_trips(self) -> List<Text> {
  board = @sue.get("{@path}/trips")
  trips = List.filled_by(board.int_at("trips.size"), i => board.json_at("trips.{i}"))
  trips.filter(trip => trip.contains(`"status":"open"`))
}

// Makes the advised lifts in their order, as far as their boats are here. None may change an open
// trip's load or the first stop.
fn Model.expect_harmless_advice(edit self) {
  (advice, offered) = (@team.forecast(), @team.open_trips())
  for field in ["next.lift", "next.lift_spares"] {
    for number in json.decode<List<Int>>(advice.json_at(field)) {
      if not @lift(number) { return }
      expect @team.open_trips() == offered and stop(@team.forecast()) == stop(advice)
    }
  }
}

test "the pipe is where a model says, and the work stops when it was foretold" (
  actions: Actions,
  keeps_a_spare: Bool,
) with scenarios {
  set_time_limit(120s)
  with_server(() => {
    var model = Model { team: stocked_team(), starts: moment_at("12:00") }
    if keeps_a_spare { model.want_spares(1, 0) }

    // With a boat alongside and another at sea, most of the actions have something to act on.
    opening: List<Action> = [:sail(:cal, 0), :sail(:cam, 3), :arrive(:cal), :lift(:cal, 0)]
    for action in opening + actions {
      model.act(action)
      model.expect_same_figures()
      model.expect_same_places()
      model.expect_safe_loads()
    }

    model.receive_due_boats()
    model.expect_true_forecast(model.team.forecast(), "first_stop_if_nobody_claims")
  })
}

test "once the open trips are claimed as posted, the work stops when it was foretold" (job: Job)
    with scenarios {
  set_time_limit(120s)
  with_server(() => { _ = job.act_out() })
}

test "if an overdue boat never comes, the work stops when it was foretold" (job: Job, pick: Pick)
    with scenarios {
  set_time_limit(120s)
  with_server(() => {
    var model = job.set_up()
    model.claim_as_posted(job.is_claimed_last_first)
    expect stop(model.team.forecast(), "first_stop_without_overdue") == "none"
    if not model.lose_a_boat(pick) { return }
    if each(false, true) { _ = model.lose_a_boat(pick) }
    model.expect_true_forecast(model.team.forecast(), "first_stop_without_overdue")
  })
}

test "while trips are open, lifting as advised changes neither their loads nor the first stop" (
  line: [PipeType; 10],
  deck_space: Few,
  spares: DrawnSpares,
  height: Height,
  later: History,
) with scenarios {
  set_time_limit(120s)
  with_server(() => {
    var model = Job {
      line: line.map(kind => kind),
      deck_space,
      plain: 9,
      anodes: 9,
      history: [],
      trips: [drawn_trip(2, height: height), drawn_trip(5)],
      is_claimed_last_first: false,
      spares,
    }.set_up()

    // Cal is loaded to come before the first open trip or after it, and is here at once either way.
    model.sail(:cal, each(1, 3))
    opening: List<Action> = [:arrive(:cal), :reject(0)]
    for action in opening + later {
      model.act(action)
      model.expect_harmless_advice()
    }
  })
}

// A few drawn jobs needn't meet every cause, so this has one for each.
test "each kind of stop comes as it was foretold" with scenarios {
  usual = Job {
    line: [:plain, :anode, :anode, :plain, :plain, :plain, :anode, :plain],
    deck_space: 1,
    plain: 9,
    anodes: 9,
    history: [],
    trips: [drawn_trip(4, stacks: 2), drawn_trip(1)],
    is_claimed_last_first: each(false, true),
  }

  first_is_lost: List<Action> = [:sail(:cal, 0), :arrive(:cal), :lift(:cal, 0), :reject(0)]
  jobs: List<(Job, Text)> = [
    (usual, "none"),
    (Job { ..usual, trips: [drawn_trip(1), drawn_trip(7)] }, "4 15:00 plain late_boat until 16:30"),
    (Job { ..usual, trips: [drawn_trip(1), drawn_trip(2)] }, "7 18:00 anode no_trip"),
    (Job { ..usual, anodes: 2 }, "7 18:00 anode no_stock"),
    (Job { ..usual, history: first_is_lost + [:lift(:cal, 0)] }, "1 12:00 plain deck_full"),
    (
      Job {
        ..usual,
        history: [:sail(:cal, 0), :delay(:cal, 3)],
        trips: [drawn_trip(1, height: 1)],
      },
      "2 13:00 anode buried",
    ),
    (Job { ..usual, deck_space: 3, history: first_is_lost }, "none"),
  ]

  (job, expected) = jobs[each(0..7)]
  with_server(() => { expect job.act_out() == expected })
}

// A few drawn jobs needn't use a spare, or change a count after a claim.
test "with spares, each stop comes as it was foretold" with scenarios {
  usual = Job {
    line: [:plain, :anode, :plain, :plain, :anode, :plain],
    deck_space: 3,
    plain: 4,
    anodes: 2,
    history: [],
    trips: [drawn_trip(1, stacks: 2), drawn_trip(2)],
    is_claimed_last_first: each(false, true),
    spares: [:plain, :anode],
  }

  first_is_lost: List<Action> = [:sail(:cal, 0), :arrive(:cal), :lift(:cal, 0), :reject(0)]
  count_changes: List<Action> = [:sail(:cal, 0), :delay(:cal, 1), :want_spares(0, 2)]
  jobs: List<(Job, Text)> = [
    (usual, "none"),
    (Job { ..usual, history: first_is_lost }, "6 17:00 plain no_stock"),
    (Job { ..usual, plain: 9, anodes: 9, history: first_is_lost }, "none"),
    (Job { ..usual, trips: [drawn_trip(1), drawn_trip(7)] }, "4 15:00 plain late_boat until 16:30"),
    (Job { ..usual, plain: 9, anodes: 9, history: count_changes }, "none"),
  ]

  (job, expected) = jobs[each(0..5)]
  with_server(() => { expect job.act_out() == expected })
}

// A few drawn jobs needn't change a figure after a claim or a lay.
test "with new figures, each stop comes as it was foretold" with scenarios {
  usual = Job {
    line: [:plain, :anode, :plain, :plain, :anode, :plain],
    deck_space: 3,
    plain: 9,
    anodes: 9,
    history: [],
    trips: [drawn_trip(7)],
    is_claimed_last_first: false,
  }

  claimed: List<Action> = [:sail(:cal, 0), :arrive(:cal), :lift(:cal, 0)]
  histories: List<(List<Action>, Text)> = [
    ([], "4 15:00 plain late_boat until 16:30"),
    ([:change(2, none, none)], "none"),
    ([:change(none, 0, none)], "4 12:00+ plain late_boat until 16:30"),
    ([:change(none, 6, 1)], "none"),
    ([:lay(0), :change(2, 8, none)], "4 15:00+ plain late_boat until 16:30"),
    ([:reject(0), :change(none, none, 1)], "1 12:00 plain late_boat until 16:30"),
  ]

  (history, expected) = histories[each(0..6)]
  with_server(() => {
    expect Job { ..usual, history: claimed + history }.act_out() == expected
  })
}

test "a late boat that makes up time doesn't jam the load that covers for it" with scenarios {
  with_server(() => {
    job = Job {
      line: [:plain, :anode, :plain, :anode, :plain, :anode, :plain],
      deck_space: 1,
      plain: 4,
      anodes: 3,
      history: [:sail(:cal, 0), :delay(:cal, 3)],
      trips: [drawn_trip(1, height: 4)],
      is_claimed_last_first: false,
    }

    var model = job.set_up()
    model.claim_as_posted(false)
    expect model.boats.values().map(boat => boat.stacks) == [[[1, 11, 2]], [[3, 12, 4, 13]]]
    expect stop(model.team.forecast()) == "none"

    model.act(:delay(:cal, each(0, 1, 2)))
    foretold = model.team.forecast()
    expect stop(foretold) == "none"
    model.expect_true_forecast(foretold, "first_stop")
    expect model.laid == [3, 12, 4, 13, 1, 11, 2]
  })
}

test "the advice turns from an overdue boat to one that's here when the pipe is needed"
    with scenarios {
  with_server(() => {
    job = Job {
      line: [:plain, :plain, :anode, :plain, :plain, :plain, :plain],
      deck_space: 1,
      plain: 9,
      anodes: 9,
      history: [:sail(:cal, 0), :delay(:cal, 3)],
      trips: [drawn_trip(1, height: 4), drawn_trip(8)],
      is_claimed_last_first: false,
    }

    var model = job.set_up()
    model.claim_as_posted(false)
    model.act(:arrive(:cal))
    expect model.lose_a_boat(0)
    foretold = model.team.forecast()
    expect foretold.json_at("next.lift") == "[3]"
    expect stop(foretold, "first_stop_without_overdue") == "4 15:00 plain late_boat until 17:30"
    model.expect_true_forecast(foretold, "first_stop_without_overdue")
    expect model.laid == [1, 2, 11]
  })
}
