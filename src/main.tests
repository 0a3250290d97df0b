// These tests run the real server on a simulated network, disk and clock.
import json
import time
import server/scenarios { Reply, kill, start, wait }
import /src/load
import ./scenes/helpers/bodies { light_boat, project_of, tall_boat }
import ./scenes/helpers/replies { is_marked, outcome_of, stacks, stop }
import ./scenes/helpers/scene { moment_at, sign_up, with_server }
import ./scenes/helpers/team { Captain, Team, delay, new_team, numbers_from, stocked_team }

// A model of where the pipe is, written from the spec. It takes each claimed load from the server's
// reply, since the spec allows many, and works out everything else for itself.
type Pick = Int where 0 <= it <= 3

type Action =
  | sail(Captain, hours: Pick)
  | post(hours: Pick)
  | delay(Captain, hours: Pick)
  | release(Captain)
  | dismiss(Captain)
  | arrive(Captain)
  | lift(Captain, stack: Pick)
  | lay(Pick)
  | reject(Pick)
  | send_back(Pick)
  | remove(PipeType, Pick)
  | want_spares(plain: Pick, anodes: Pick)
  | change(pace_hours: Few?, start_hours: Hours?, deck_space: Few?)
  | pass_an_hour
  | crash

type Actions = List<Action> where it.size <= 24

data ModelBoat { path: Text, arrives: Moment, stacks: List<List<Int>>, is_here: Bool = false }

data Model {
  team: Team,
  port: List<Int> = [1, 2, 3, 4, 5, 6, 11, 12, 13],
  line: List<Text> = ["plain", "plain", "anode", "plain", "plain", "anode"],
  deck_space: Int = 2,
  pace: Duration = 1h,
  starts: Moment,
  last_laid_at: Moment? = none,
  boats: Map<Text, ModelBoat> = Map(),  // by captain's name
  deck: List<Int> = [],
  laid: List<Int> = [],
  rejected: List<Int> = [],  // oldest first
  replaced_by: Map<Int, Int> = Map(),
  wanted: Map<Text, Int> = Map.of_pairs([("plain", 0), ("anode", 0)]),
  spares: Map<Int, Int> = Map(),  // Each one's number, and the position that it's labeled for.
}

fn type_of(number: Int) -> Text {
  if number > 10 { "anode" } else { "plain" }
}

// Boats come at half past the hour and sections are needed on it, so milliseconds never decide.
fn in_hours(hours: Int) -> Moment { Clock.now().round_down(1h) + 1h * hours + 30m }

fn Model.post(self, hours: Int, boat: Str = tall_boat) -> Text {
  body = "\{\"arrives\": \"{in_hours(hours)}\", \"boat\": {boat}}"
  "{@team.path}/trips/{@team.sue.post("{@team.path}/trips", body).text_at("id")}"
}

fn Model.sail(edit self, captain: Captain, hours: Int) {
  (path, arrives) = (@post(hours), in_hours(hours))
  reply = @team.captain(captain).post("{path}/claim", "\{\"arrives\": \"{arrives}\"}")
  if reply.status() != 200 {
    expect reply.text_at("error")
      == if @boats.has(captain.name) { "has_trip" } else { "nothing_to_carry" }
    return
  }

  expect not @boats.has(captain.name)
  expect reply.json_at("boat")
    == (if captain is :cal { tall_boat } else { light_boat }).replace(" ", "")
  @load(captain.name, path, arrives, reply)
}

fn Model.load(edit self, captain: Str, path: Str, arrives: Moment, reply: Reply) {
  claimed = json.parse(reply.body)
  for stack in claimed.at("stacks").items() {
    for cargo in stack.items() {
      number = cargo.at("number").int()
      expect @port.has(number)
      @port.retain(each => each != number)
      if is_marked(cargo) {
        @spares[number] = cargo.at("position").int()
        expect @is_within_count(@spares.keys(), type_of(number))
      }
    }
  }

  @boats[captain] = ModelBoat { path, arrives, stacks: stacks(reply) }
}

fn Model.is_within_count(self, spares: [Int], kind: Str) -> Bool {
  @wanted.get(kind) is some(most) and spares.count(number => type_of(number) == kind) <= most
}

fn Model.want_spares(edit self, plain: Int, anodes: Int) {
  counts: List<(Str, Int)> = [("plain", plain), ("anode", anodes)]
  fits = plain + anodes < @deck_space
  expect @team.set_spares(counts) == if fits { "done" } else { "400 too_many_spares" }
  if fits {
    for (kind, count) in counts { @wanted[kind] = count }
  }
}

// The new start is on the hour, from an hour ago on.
fn Model.change(edit self, pace_hours: Few?, start_hours: Hours?, deck_space: Few?) {
  var body = json.object(), pace = @pace, starts = @starts
  if pace_hours is some(hours) {
    pace = 1h * hours
    body = body.put("seconds_per_section", pace.seconds())
  }

  if start_hours is some(hours) {
    starts = in_hours(hours) - 90m
    body = body.put("starts", "{starts}")
  }

  if deck_space is some(sent) { body = body.put("deck_space", sent) }

  (outcome, space) = (@team.change(body.finish()), deck_space else @deck_space)
  if space < @deck.size {
    expect outcome == "409 deck_full"
  } else if space <= @wanted.values().sum() {
    expect outcome == "409 too_many_spares"
  } else {
    expect outcome == "done"
    @pace = pace
    @starts = starts
    @deck_space = space
  }
}

fn Model.expect_same_figures(self) {
  shown = @team.val.get(@team.path)
  expect shown.int_at("seconds_per_section") == @pace.seconds()
  expect time.parse(shown.text_at("starts")) == @starts
  expect shown.int_at("deck_space") == @deck_space
}

// When the forecast says that the next section is needed. The model reads the clock after each
// reply, so its times are a moment later than the server's.
fn Model.needed_at(self) -> Moment {
  said = time.parse(@team.forecast().text_at("next.needed_at")) else panic("that's no time")
  ready = @last_laid_at.map(last => last + @pace) else @starts
  expect said <= max(ready, Clock.now()) < said + 1s
  said
}

fn Model.afloat(self) -> List<Int> {
  @boats.values().flat_map(boat => boat.stacks.flat_map(stack => stack))
}

// A spare is one only until it's laid, rejected, returned or released.
fn Model.forget_gone_spares(edit self) {
  kept = @deck + @afloat()
  @spares.retain((number, _) => kept.has(number))
}

fn Model.arrive(edit self, captain: Str) {
  edit boat = @boats.get(captain) else return
  expect @team.val.post("{boat.path}/arrive", "").status() == if boat.is_here { 409 } else { 204 }
  boat.is_here = true
}

// Its captain can delay a boat only while it's at sea. A superintendent's delay puts it there.
fn Model.delay(edit self, captain: Captain, hours: Int) {
  (client, arrives) = (@team.captain(captain), in_hours(2 * hours))
  edit boat = @boats.get(captain.name) else return
  by_captain = client.post("{boat.path}/delay", "\{\"arrives\": \"{arrives + 1h}\"}")
  expect outcome_of(by_captain) == if boat.is_here { "409 alongside" } else { "done" }
  expect @team.sue.post("{boat.path}/delay", "\{\"arrives\": \"{arrives}\"}").status() == 204
  boat.arrives = arrives
  boat.is_here = false
}

// The captain is then taken on again, so that later actions can use them.
fn Model.dismiss(edit self, captain: Captain) {
  expect outcome_of(@team.sue.delete(@team.dismissal(captain.name))) == "done"
  expect @team.captain(captain).get(@team.path).status() == 404
  if @boats.swap_remove(captain.name) is some(boat) {
    expect @team.sue.get(boat.path).status() == if boat.is_here { 404 } else { 200 }
    @port += boat.stacks.flat_map(stack => stack)
  }

  @team.contract(captain.name, if captain is :cal { tall_boat } else { light_boat })
}

// Returns whether the section could be lifted. So does `lay`.
fn Model.lift(edit self, number: Int) -> Bool {
  outcome = @team.report("lift", number)
  for _, edit boat in @boats {
    for edit stack in boat.stacks {
      if boat.is_here and stack.first() == number and @deck.size < @deck_space {
        @deck.push(stack.remove(0))
      }
    }
  }

  @boats.retain((_, boat) => boat.stacks.any(stack => not stack.is_empty()))
  expect (outcome == "done") == @deck.has(number)
  outcome == "done"
}

fn Model.lay(edit self, number: Int) -> Bool {
  fits = @line.get(@laid.size) == type_of(number)
  expect (@team.report("lay", number) == "done") == fits
  if fits {
    @deck.retain(each => each != number)
    @laid.push(number)
    @last_laid_at = Clock.now()
    @forget_gone_spares()
    waiting =
      @rejected.filter(each => type_of(each) == type_of(number) and not @replaced_by.has(each))
    if waiting.first() is some(oldest) { @replaced_by[oldest] = number }
  }

  fits
}

fn Model.remove(edit self, number: Int) {
  has_left_port = (@afloat() + @deck + @laid + @rejected).has(number)
  refusal = if has_left_port { "409 not_in_port" } else { "404 not_found" }
  expect @team.remove(number) == if @port.has(number) { "done" } else { refusal }
  @port.retain(each => each != number)
}

fn Model.act(edit self, action: Action) {
  match action {
    :sail(captain, hours) => @sail(captain, hours)
    :post(hours) => _ = @post(hours)
    :delay(captain, hours) => @delay(captain, hours)
    :release(captain) => if @boats.swap_remove(captain.name) is some(boat) {
      expect @team.captain(captain).post("{boat.path}/release", "").status() == 204
      @port += boat.stacks.flat_map(stack => stack)
    }
    :dismiss(captain) => @dismiss(captain)
    :arrive(captain) => @arrive(captain.name)
    :lift(captain, stack) => if @boats.get(captain.name) is some(boat) {
      if boat.stacks[stack % boat.stacks.size].first() is some(top) { _ = @lift(top) }
    }
    :lay(pick) => if @deck.get(pick % 2) is some(number) { _ = @lay(number) }
    :reject(pick) => if pick % 2 < @deck.size {
      @rejected.push(@deck.remove(pick % 2))
      for outcome in ["done", "409 not_on_deck"] {
        expect @team.report("reject", @rejected[@rejected.size - 1]) == outcome
      }
    }
    :send_back(pick) => if pick % 2 < @deck.size {
      expect @team.report("return", @deck[pick % 2]) == "done"
      @port.push(@deck.remove(pick % 2))
    }
    :remove(kind, pick) => @remove(pick + if kind is :plain { 1 } else { 11 })
    :want_spares(plain, anodes) => @want_spares(plain, anodes)
    :change(pace_hours, start_hours, deck_space) => @change(pace_hours, start_hours, deck_space)
    :pass_an_hour => wait(1h)
    :crash => {
      kill()
      start([])
    }
  }

  @forget_gone_spares()
}

fn Model.expect_same_places(self) {
  afloat = @afloat()
  listed = @team.sue.get("{@team.path}/sections")
  count = @port.size + afloat.size + @deck.size + @laid.size + @rejected.size
  expect listed.int_at("sections.size") == count
  for i in 0..count {
    number = listed.int_at("sections.{i}.number")
    places = [
      ("port", @port),
      ("boat", afloat),
      ("deck", @deck),
      ("laid", @laid),
      ("rejected", @rejected),
    ]
    expect places.filter(place => place.1.has(number)).map(place => place.0)
      == [listed.text_at("sections.{i}.place")]
  }

  expect @team.needs() == @rejected.sorted().map(number => {
    met_by = @replaced_by.get(number).map(laid => "{laid}") else "open"
    "{number} {type_of(number)} {met_by}"
  })

  for _, boat in @boats {
    shown = @team.sue.get(boat.path)
    expect stacks(shown) == boat.stacks and (shown.text_at("status") == "alongside") == boat.is_here
  }

  (spares, forecast) = (@spares.keys().sorted(), @team.forecast())
  expect @team.spares() == spares
  for i, kind in ["plain", "anode"] {
    of_type = spares.filter(number => type_of(number) == kind)
    expect forecast.int_at("types.{i}.spares_wanted") == @wanted.get(kind)
    expect forecast.int_at("types.{i}.spares_on_boats") == of_type.count(each => afloat.has(each))
    expect forecast.json_at("types.{i}.spares_on_deck")
      == json.encode(of_type.filter(each => @deck.has(each)))
  }
}

// Checks every load on the board, claimed or not, as a captain would see it.
fn Model.expect_safe_loads(self) {
  board = @team.cal.get("{@team.path}/trips")
  var seen = List<Int>(), spares = @spares.keys()
  listed = json.parse(board.body)
  for i in 0..board.int_at("trips.size") {
    trip = "trips.{i}"
    var weight = 0
    expect board.int_at("{trip}.stacks.size") <= board.int_at("{trip}.boat.stacks")
    for stack in 0..board.int_at("{trip}.stacks.size") {
      height = board.int_at("{trip}.stacks.{stack}.size")
      expect height <= board.int_at("{trip}.boat.stack_height")
      expect List
        .filled_by(height, depth => board.int_at("{trip}.stacks.{stack}.{depth}.position"))
        .is_sorted()
      for depth in 0..height {
        number = board.int_at("{trip}.stacks.{stack}.{depth}.number")
        expect not seen.has(number)
        expect @port.has(number) == (board.text_at("{trip}.status") == "open")
        seen.push(number)
        is_spare = is_marked(listed.at("trips").item(i).at("stacks").item(stack).item(depth))
        if is_spare and @port.has(number) {
          spares.push(number)
          expect @is_within_count(spares, type_of(number))
        } else {
          expect is_spare == @spares.has(number)
        }

        weight += if type_of(number) == "anode" { 15 } else { 10 }
      }
    }

    expect weight <= board.int_at("{trip}.boat.max_weight_kg")
  }
}

fn Model.receive_due_boats(edit self) {
  for captain in @boats.keys() {
    if @boats.get(captain) is some(boat) and not boat.is_here and boat.arrives <= Clock.now() {
      @arrive(captain)
    }
  }
}

fn has_type(numbers: [Int], kind: Str) -> Bool { numbers.any(number => type_of(number) == kind) }

// The boats that have this type near enough to the top for the deck's free space.
fn Model.boats_offering(self, kind: Str) -> List<ModelBoat> {
  free_space = @deck_space - @deck.size
  @boats.values()
    .filter(boat => boat.stacks.any(stack => has_type(stack.first_items(free_space), kind)))
}

fn Model.can_reach(self, kind: Str) -> Bool {
  has_type(@deck, kind) or @boats_offering(kind).any(boat => boat.is_here)
}

// Why the vessel can't reach a section of this type.
fn Model.cause_of_stop(self, kind: Str) -> Text {
  is_afloat = @boats.values().any(boat => boat.stacks.any(stack => has_type(stack, kind)))
  if not is_afloat and not has_type(@port, kind) { return "no_stock" }
  if @deck.size == @deck_space { return "deck_full" }
  if not @boats_offering(kind).is_empty() { return "late_boat" }
  if is_afloat { "buried" } else { "no_trip" }
}

// The lowest-numbered spare on top of a stack that's here, if it's for the next position or an
// earlier one, and the deck has room.
fn Model.spare_to_lift(self) -> Int? {
  if @deck.size == @deck_space { return none }
  here = @boats.values().filter(boat => boat.is_here).flat_map(boat => boat.stacks)
  tops = here.filter_map(stack => stack.first())
  tops.filter(top => @spares.get(top) is some(position) and position <= @laid.size + 1).min()
}

// Makes the lifts that the vessel is told to, and returns the section that it's then to lay.
fn Model.follow_advice(edit self, kind: Str) -> Int {
  reachable = @boats.values()
    .filter(boat => boat.is_here)
    .flat_map(
      boat => boat.stacks.flat_map(stack => copy stack.first_items(@deck_space - @deck.size))
    )
  needs_spare = (@deck + reachable).all(number => type_of(number) != kind or @spares.has(number))

  advice = @team.forecast()
  if needs_spare and has_type(@deck, kind) { expect advice.json_at("next.lift") == "[]" }
  for i in 0..advice.int_at("next.lift.size") { expect @lift(advice.int_at("next.lift.{i}")) }

  next = copy @deck.first_where(
    number => type_of(number) == kind and @spares.has(number) == needs_spare
  ) else panic("it wasn't lifted")
  var lifted = List<Int>()
  while @spare_to_lift() is some(spare) {
    expect @lift(spare)
    lifted.push(spare)
  }

  expect advice.json_at("next.lift_spares") == json.encode(lifted)
  next
}

// Lets the boats keep their times and the vessel make the lifts that it's told to, until it's
// stuck. That has to be where, when and why this field of an earlier forecast said.
fn Model.expect_true_forecast(edit self, foretold: Reply, field: Str) {
  while copy @line.get(@laid.size) is some(kind) {
    needed = @needed_at()
    wait(max(needed - Clock.now(), 0s) + 1s)  // A long wait can end a moment early.
    expect Clock.now() >= needed
    @receive_due_boats()
    if not @can_reach(kind) {
      expect foretold.int_at("{field}.position") == @laid.size + 1
      expect foretold.text_at("{field}.type") == kind
      expect foretold.text_at("{field}.at")[..13] == "{Clock.now()}"[..13]
      expect foretold.text_at("{field}.cause") == @cause_of_stop(kind)
      if @boats_offering(kind).map(boat => boat.arrives).min() is some(relief) {
        expect foretold.text_at("{field}.until")[..16] == "{relief}"[..16]
        awaited = foretold.text_at("{field}.trip")
        expect @boats_offering(kind)
          .any(boat => boat.path.ends_with(awaited) and boat.arrives == relief)
      }

      return
    }

    next = @follow_advice(kind)
    expect @lay(next)
  }

  expect foretold.json_at(field) == "null"
}

test "the pipe is where a model says, and the work stops when it was foretold" (
  actions: Actions,
  keeps_a_spare: Bool,
) with scenarios {
  set_time_limit(120s)
  with_server(() => {
    var model = Model { team: stocked_team(), starts: moment_at("12:00") }
    if keeps_a_spare { model.want_spares(1, 0) }

    // With a boat alongside and another at sea, most of the actions have something to act on.
    opening: List<Action> = [:sail(:cal, 0), :sail(:cam, 3), :arrive(:cal), :lift(:cal, 0)]
    for action in opening + actions {
      model.act(action)
      model.expect_same_figures()
      model.expect_same_places()
      model.expect_safe_loads()
    }

    model.receive_due_boats()
    model.expect_true_forecast(model.team.forecast(), "first_stop_if_nobody_claims")
  })
}

// A drawn project: its line, deck and stock, what has happened so far, and the trips still open.
type PipeType = plain | anode
type DrawnLine = List<PipeType> where 1 <= it.size <= 10
type Few = Int where 1 <= it <= 3
type Stock = Int where 1 <= it <= 9
type Hours = Int where 0 <= it <= 8
type Height = Int where 1 <= it <= 4
data DrawnTrip { hours: Hours, stacks: Few, height: Height, tens_of_kg: Stock }
type DrawnTrips = List<DrawnTrip> where 1 <= it.size <= 4
type DrawnSpares = List<PipeType> where it.size <= 2
type History = List<Action> where it.size <= 8

data Job {
  line: DrawnLine,
  deck_space: Few,
  plain: Stock,
  anodes: Stock,
  history: History,
  trips: DrawnTrips,
  is_claimed_last_first: Bool,
  spares: DrawnSpares = [],  // as many of these as the deck allows
}

fn Job.set_up(self) -> Model {
  weights: List<(Str, Int)> = [("plain", 10), ("anode", 15)]
  types_in_line = @line.map(kind => kind.name).join(" ")
  project = project_of(weights, types_in_line, @deck_space, seconds_per_section: 3_600)
  team = new_team(project: project)
  (plain, anodes) = (numbers_from(1, @plain), numbers_from(11, @anodes))
  expect team.stock("plain", plain) == "done" and team.stock("anode", anodes) == "done"

  var model = Model {
    team,
    port: plain + anodes,
    line: @line.map(kind => Text(kind.name)),
    deck_space: @deck_space,
    starts: moment_at("12:00"),
  }

  spares = @spares.first_items(@deck_space - 1)
  if not spares.is_empty() {
    model.want_spares(spares.count(kind => kind is :plain), spares.count(kind => kind is :anode))
  }

  for action in @history { model.act(action) }

  for DrawnTrip { hours, stacks: count, height, tens_of_kg } in @trips {
    boat =
      json.encode(load.Boat { max_weight_kg: 10 * tens_of_kg, stacks: count, stack_height: height })
    expect team.sue.get(model.post(hours, boat)).json_at("boat") == boat
  }

  model.receive_due_boats()
  model
}

// Gives each open trip to a new captain who has just the boat and the time that were posted. Each
// has to get the load that the board showed before any of them claimed.
fn Model.claim_as_posted(edit self, is_last_first: Bool) {
  board = @team.sue.get("{@team.path}/trips")
  var ids = List.filled_by(board.int_at("trips.size"), i => board.text_at("trips.{i}.id"))
  if is_last_first { ids.reverse() }

  shown = ids.map(id => @team.sue.get("{@team.path}/trips/{id}"))
  for i, trip in shown.filter(each => each.text_at("status") == "open") {
    (name, path) = ("extra{i}", "{@team.path}/trips/{trip.text_at("id")}")
    captain = sign_up(name)
    @team.contract(name, trip.json_at("boat"))

    arrives = time.parse(trip.text_at("arrives")) else panic("that's no time")
    reply = captain.post("{path}/claim", "\{\"arrives\": \"{arrives}\"}")
    if trip.int_at("weight_kg") == 0 {
      expect reply.text_at("error") == "nothing_to_carry"
    } else {
      expect reply.json_at("stacks") == trip.json_at("stacks")
      @load(name, path, arrives, reply)
    }
  }
}

// Claims the open trips, acts the work out against `first_stop`, and returns that stop.
fn Job.act_out(self) -> Text {
  var model = @set_up()
  foretold = model.team.forecast()
  model.expect_safe_loads()
  model.claim_as_posted(@is_claimed_last_first)
  model.expect_true_forecast(foretold, "first_stop")
  model.expect_same_places()
  stop(foretold)
}

test "once the open trips are claimed as posted, the work stops when it was foretold" (job: Job)
    with scenarios {
  set_time_limit(120s)
  with_server(() => { _ = job.act_out() })
}

// The open trips as the board shows them.
fn Team.open_trips(self) -> List<Text> {
  board = @sue.get("{@path}/trips")
  trips = List.filled_by(board.int_at("trips.size"), i => board.json_at("trips.{i}"))
  trips.filter(trip => trip.contains(`"status":"open"`))
}

// Makes the advised lifts in their order, as far as their boats are here. None may change an open
// trip's load or the first stop.
fn Model.expect_harmless_advice(edit self) {
  (advice, offered) = (@team.forecast(), @team.open_trips())
  for field in ["next.lift", "next.lift_spares"] {
    for number in json.decode<List<Int>>(advice.json_at(field)) {
      if not @lift(number) { return }
      expect @team.open_trips() == offered and stop(@team.forecast()) == stop(advice)
    }
  }
}

test "while trips are open, lifting as advised changes neither their loads nor the first stop" (
  line: [PipeType; 10],
  deck_space: Few,
  spares: DrawnSpares,
  height: Height,
  later: History,
) with scenarios {
  set_time_limit(120s)
  with_server(() => {
    var model = Job {
      line: line.map(kind => kind),
      deck_space,
      plain: 9,
      anodes: 9,
      history: [],
      trips: [drawn_trip(2, height: height), drawn_trip(5)],
      is_claimed_last_first: false,
      spares,
    }.set_up()

    // Cal is loaded to come before the first open trip or after it, and is here at once either way.
    model.sail(:cal, each(1, 3))
    opening: List<Action> = [:arrive(:cal), :reject(0)]
    for action in opening + later {
      model.act(action)
      model.expect_harmless_advice()
    }
  })
}

// Lets a claimed boat miss its time and never come. Returns false if none is at sea.
fn Model.lose_a_boat(edit self, pick: Pick) -> Bool {
  at_sea = @boats.keys().filter(captain => @boats.get(captain)?.is_here == false)
  if at_sea.is_empty() { return false }
  lost = @boats.swap_remove(at_sea[pick % at_sea.size]) else panic("it was just listed")
  expect @team.sue.post("{lost.path}/delay", "\{\"arrives\": \"{Clock.now() + 1s}\"}").status()
    == 204
  wait(2s)
  true
}

test "if an overdue boat never comes, the work stops when it was foretold" (job: Job, pick: Pick)
    with scenarios {
  set_time_limit(120s)
  with_server(() => {
    var model = job.set_up()
    model.claim_as_posted(job.is_claimed_last_first)
    expect stop(model.team.forecast(), "first_stop_without_overdue") == "none"
    if not model.lose_a_boat(pick) { return }
    if each(false, true) { _ = model.lose_a_boat(pick) }
    model.expect_true_forecast(model.team.forecast(), "first_stop_without_overdue")
  })
}

fn drawn_trip(hours: Hours, stacks: Few = 1, height: Height = 3) -> DrawnTrip {
  DrawnTrip { hours, stacks, height, tens_of_kg: 9 }
}

// A few drawn jobs needn't meet every cause, so this has one for each.
test "each kind of stop comes as it was foretold" with scenarios {
  usual = Job {
    line: [:plain, :anode, :anode, :plain, :plain, :plain, :anode, :plain],
    deck_space: 1,
    plain: 9,
    anodes: 9,
    history: [],
    trips: [drawn_trip(4, stacks: 2), drawn_trip(1)],
    is_claimed_last_first: each(false, true),
  }

  first_is_lost: List<Action> = [:sail(:cal, 0), :arrive(:cal), :lift(:cal, 0), :reject(0)]
  jobs: List<(Job, Text)> = [
    (usual, "none"),
    (Job { ..usual, trips: [drawn_trip(1), drawn_trip(7)] }, "4 15:00 plain late_boat until 16:30"),
    (Job { ..usual, trips: [drawn_trip(1), drawn_trip(2)] }, "7 18:00 anode no_trip"),
    (Job { ..usual, anodes: 2 }, "7 18:00 anode no_stock"),
    (Job { ..usual, history: first_is_lost + [:lift(:cal, 0)] }, "1 12:00 plain deck_full"),
    (
      Job {
        ..usual,
        history: [:sail(:cal, 0), :delay(:cal, 3)],
        trips: [drawn_trip(1, height: 1)],
      },
      "2 13:00 anode buried",
    ),
    (Job { ..usual, deck_space: 3, history: first_is_lost }, "none"),
  ]

  (job, expected) = jobs[each(0..7)]
  with_server(() => { expect job.act_out() == expected })
}

// A few drawn jobs needn't use a spare, or change a count after a claim.
test "with spares, each stop comes as it was foretold" with scenarios {
  usual = Job {
    line: [:plain, :anode, :plain, :plain, :anode, :plain],
    deck_space: 3,
    plain: 4,
    anodes: 2,
    history: [],
    trips: [drawn_trip(1, stacks: 2), drawn_trip(2)],
    is_claimed_last_first: each(false, true),
    spares: [:plain, :anode],
  }

  first_is_lost: List<Action> = [:sail(:cal, 0), :arrive(:cal), :lift(:cal, 0), :reject(0)]
  count_changes: List<Action> = [:sail(:cal, 0), :delay(:cal, 1), :want_spares(0, 2)]
  jobs: List<(Job, Text)> = [
    (usual, "none"),
    (Job { ..usual, history: first_is_lost }, "6 17:00 plain no_stock"),
    (Job { ..usual, plain: 9, anodes: 9, history: first_is_lost }, "none"),
    (Job { ..usual, trips: [drawn_trip(1), drawn_trip(7)] }, "4 15:00 plain late_boat until 16:30"),
    (Job { ..usual, plain: 9, anodes: 9, history: count_changes }, "none"),
  ]

  (job, expected) = jobs[each(0..5)]
  with_server(() => { expect job.act_out() == expected })
}

// A few drawn jobs needn't change a figure after a claim or a lay.
test "with new figures, each stop comes as it was foretold" with scenarios {
  usual = Job {
    line: [:plain, :anode, :plain, :plain, :anode, :plain],
    deck_space: 3,
    plain: 9,
    anodes: 9,
    history: [],
    trips: [drawn_trip(7)],
    is_claimed_last_first: false,
  }

  claimed: List<Action> = [:sail(:cal, 0), :arrive(:cal), :lift(:cal, 0)]
  histories: List<(List<Action>, Text)> = [
    ([], "4 15:00 plain late_boat until 16:30"),
    ([:change(2, none, none)], "none"),
    ([:change(none, 0, none)], "4 12:00+ plain late_boat until 16:30"),
    ([:change(none, 6, 1)], "none"),
    ([:lay(0), :change(2, 8, none)], "4 15:00+ plain late_boat until 16:30"),
    ([:reject(0), :change(none, none, 1)], "1 12:00 plain late_boat until 16:30"),
  ]

  (history, expected) = histories[each(0..6)]
  with_server(() => {
    expect Job { ..usual, history: claimed + history }.act_out() == expected
  })
}

test "a late boat that makes up time doesn't jam the load that covers for it" with scenarios {
  with_server(() => {
    job = Job {
      line: [:plain, :anode, :plain, :anode, :plain, :anode, :plain],
      deck_space: 1,
      plain: 4,
      anodes: 3,
      history: [:sail(:cal, 0), :delay(:cal, 3)],
      trips: [drawn_trip(1, height: 4)],
      is_claimed_last_first: false,
    }

    var model = job.set_up()
    model.claim_as_posted(false)
    expect model.boats.values().map(boat => boat.stacks) == [[[1, 11, 2]], [[3, 12, 4, 13]]]
    expect stop(model.team.forecast()) == "none"

    model.act(:delay(:cal, each(0, 1, 2)))
    foretold = model.team.forecast()
    expect stop(foretold) == "none"
    model.expect_true_forecast(foretold, "first_stop")
    expect model.laid == [3, 12, 4, 13, 1, 11, 2]
  })
}

test "the advice turns from an overdue boat to one that's here when the pipe is needed"
    with scenarios {
  with_server(() => {
    job = Job {
      line: [:plain, :plain, :anode, :plain, :plain, :plain, :plain],
      deck_space: 1,
      plain: 9,
      anodes: 9,
      history: [:sail(:cal, 0), :delay(:cal, 3)],
      trips: [drawn_trip(1, height: 4), drawn_trip(8)],
      is_claimed_last_first: false,
    }

    var model = job.set_up()
    model.claim_as_posted(false)
    model.act(:arrive(:cal))
    expect model.lose_a_boat(0)
    foretold = model.team.forecast()
    expect foretold.json_at("next.lift") == "[3]"
    expect stop(foretold, "first_stop_without_overdue") == "4 15:00 plain late_boat until 17:30"
    model.expect_true_forecast(foretold, "first_stop_without_overdue")
    expect model.laid == [1, 2, 11]
  })
}
