// A model of where the pipe is, written from the spec. It takes each claimed load from the server's
// reply, since the spec allows many, and works out everything else for itself.
import json
import time
import server/scenarios { Reply, kill, start, wait }
import ./bodies { arrival_of, light_boat, tall_boat, trip_for }
import ./replies { is_marked, outcome_of, stacks }
import ./team { Captain, Team }

pub type PipeType = plain | anode
pub type Pick = Int where 0 <= it <= 3
pub type Few = Int where 1 <= it <= 3
pub type Hours = Int where 0 <= it <= 8

pub type Action =
  | sail(Captain, hours: Pick)
  | post(hours: Pick)
  | delay(Captain, hours: Pick)
  | release(Captain)
  | dismiss(Captain)
  | arrive(Captain)
  | lift(Captain, stack: Pick)
  | lay(Pick)
  | reject(Pick)
  | send_back(Pick)
  | remove(PipeType, Pick)
  | want_spares(plain: Pick, anodes: Pick)
  | change(pace_hours: Few?, start_hours: Hours?, deck_space: Few?)
  | pass_an_hour
  | crash

pub data ModelBoat { path: Text, arrives: Moment, stacks: List<List<Int>>, is_here: Bool = false }

// The defaults are those of `stocked_team`.
pub data Model {
  team: Team,
  port: List<Int> = [1, 2, 3, 4, 5, 6, 11, 12, 13],
  line: List<Text> = ["plain", "plain", "anode", "plain", "plain", "anode"],
  deck_space: Int = 2,
  pace: Duration = 1h,
  starts: Moment,
  last_laid_at: Moment? = none,
  boats: Map<Text, ModelBoat> = Map(),  // by captain's name
  deck: List<Int> = [],
  laid: List<Int> = [],
  rejected: List<Int> = [],  // oldest first
  replaced_by: Map<Int, Int> = Map(),
  wanted: Map<Text, Int> = Map.of_pairs([("plain", 0), ("anode", 0)]),
  spares: Map<Int, Int> = Map(),  // Each one's number, and the position that it's labeled for.
}

fn type_of(number: Int) -> Text {
  if number > 10 { "anode" } else { "plain" }
}

fn has_type(numbers: [Int], kind: Str) -> Bool { numbers.any(number => type_of(number) == kind) }

// Boats come at half past the hour and sections are needed on it, so milliseconds never decide.
fn in_hours(hours: Int) -> Moment { Clock.now().round_down(1h) + 1h * hours + 30m }

fn Model.afloat(self) -> List<Int> {
  @boats.values().flat_map(boat => boat.stacks.flat_map(stack => stack))
}

fn Model.is_within_count(self, spares: [Int], kind: Str) -> Bool {
  @wanted.get(kind) is some(most) and spares.count(number => type_of(number) == kind) <= most
}

// Each action is taken on both the server and the model.

pub fn Model.act(edit self, action: Action) {
  match action {
    :sail(captain, hours) => @sail(captain, hours)
    :post(hours) => _ = @post(hours)
    :delay(captain, hours) => @delay(captain, hours)
    :release(captain) => if @boats.swap_remove(captain.name) is some(boat) {
      expect @team.captain(captain).post("{boat.path}/release", "").status() == 204
      @port += boat.stacks.flat_map(stack => stack)
    }
    :dismiss(captain) => @dismiss(captain)
    :arrive(captain) => @arrive(captain.name)
    :lift(captain, stack) => if @boats.get(captain.name) is some(boat) {
      if boat.stacks[stack % boat.stacks.size].first() is some(top) { _ = @lift(top) }
    }
    :lay(pick) => if @deck.get(pick % 2) is some(number) { _ = @lay(number) }
    :reject(pick) => if pick % 2 < @deck.size {
      @rejected.push(@deck.remove(pick % 2))
      for outcome in ["done", "409 not_on_deck"] {
        expect @team.report("reject", @rejected[@rejected.size - 1]) == outcome
      }
    }
    :send_back(pick) => if pick % 2 < @deck.size {
      expect @team.report("return", @deck[pick % 2]) == "done"
      @port.push(@deck.remove(pick % 2))
    }
    :remove(kind, pick) => @remove(pick + if kind is :plain { 1 } else { 11 })
    :want_spares(plain, anodes) => @want_spares(plain, anodes)
    :change(pace_hours, start_hours, deck_space) => @change(pace_hours, start_hours, deck_space)
    :pass_an_hour => wait(1h)
    :crash => {
      kill()
      start([])
    }
  }

  @forget_gone_spares()
}

pub fn Model.post(self, hours: Int, boat: Str = tall_boat) -> Text {
  body = trip_for(in_hours(hours), boat)
  "{@team.path}/trips/{@team.sue.post("{@team.path}/trips", body).text_at("id")}"
}

pub fn Model.sail(edit self, captain: Captain, hours: Int) {
  (path, arrives) = (@post(hours), in_hours(hours))
  reply = @team.captain(captain).post("{path}/claim", arrival_of(arrives))
  if reply.status() != 200 {
    expect reply.text_at("error")
      == if @boats.has(captain.name) { "has_trip" } else { "nothing_to_carry" }
    return
  }

  expect not @boats.has(captain.name)
  expect reply.json_at("boat")
    == (if captain is :cal { tall_boat } else { light_boat }).replace(" ", "")
  @load(captain.name, path, arrives, reply)
}

pub fn Model.load(edit self, captain: Str, path: Str, arrives: Moment, reply: Reply) {
  claimed = json.parse(reply.body)
  for stack in claimed.at("stacks").items() {
    for cargo in stack.items() {
      number = cargo.at("number").int()
      expect @port.has(number)
      @port.retain(each => each != number)
      if is_marked(cargo) {
        @spares[number] = cargo.at("position").int()
        expect @is_within_count(@spares.keys(), type_of(number))
      }
    }
  }

  @boats[captain] = ModelBoat { path, arrives, stacks: stacks(reply) }
}

// Its captain can delay a boat only while it's at sea. A superintendent's delay puts it there.
fn Model.delay(edit self, captain: Captain, hours: Int) {
  (client, arrives) = (@team.captain(captain), in_hours(2 * hours))
  edit boat = @boats.get(captain.name) else return
  by_captain = client.post("{boat.path}/delay", arrival_of(arrives + 1h))
  expect outcome_of(by_captain) == if boat.is_here { "409 alongside" } else { "done" }
  expect @team.sue.post("{boat.path}/delay", arrival_of(arrives)).status() == 204
  boat.arrives = arrives
  boat.is_here = false
}

// The captain is then taken on again, so that later actions can use them.
fn Model.dismiss(edit self, captain: Captain) {
  expect outcome_of(@team.sue.delete(@team.dismissal(captain.name))) == "done"
  expect @team.captain(captain).get(@team.path).status() == 404
  if @boats.swap_remove(captain.name) is some(boat) {
    expect @team.sue.get(boat.path).status() == if boat.is_here { 404 } else { 200 }
    @port += boat.stacks.flat_map(stack => stack)
  }

  @team.contract(captain.name, if captain is :cal { tall_boat } else { light_boat })
}

fn Model.arrive(edit self, captain: Str) {
  edit boat = @boats.get(captain) else return
  expect @team.val.post("{boat.path}/arrive", "").status() == if boat.is_here { 409 } else { 204 }
  boat.is_here = true
}

pub fn Model.receive_due_boats(edit self) {
  for captain in @boats.keys() {
    if @boats.get(captain) is some(boat) and not boat.is_here and boat.arrives <= Clock.now() {
      @arrive(captain)
    }
  }
}

// Returns whether the section could be lifted. So does `lay`.
pub fn Model.lift(edit self, number: Int) -> Bool {
  outcome = @team.report("lift", number)
  for _, edit boat in @boats {
    for edit stack in boat.stacks {
      if boat.is_here and stack.first() == number and @deck.size < @deck_space {
        @deck.push(stack.remove(0))
      }
    }
  }

  @boats.retain((_, boat) => boat.stacks.any(stack => not stack.is_empty()))
  expect (outcome == "done") == @deck.has(number)
  outcome == "done"
}

fn Model.lay(edit self, number: Int) -> Bool {
  fits = @line.get(@laid.size) == type_of(number)
  expect (@team.report("lay", number) == "done") == fits
  if fits {
    @deck.retain(each => each != number)
    @laid.push(number)
    @last_laid_at = Clock.now()
    @forget_gone_spares()
    waiting =
      @rejected.filter(each => type_of(each) == type_of(number) and not @replaced_by.has(each))
    if waiting.first() is some(oldest) { @replaced_by[oldest] = number }
  }

  fits
}

fn Model.remove(edit self, number: Int) {
  has_left_port = (@afloat() + @deck + @laid + @rejected).has(number)
  refusal = if has_left_port { "409 not_in_port" } else { "404 not_found" }
  expect @team.remove(number) == if @port.has(number) { "done" } else { refusal }
  @port.retain(each => each != number)
}

pub fn Model.want_spares(edit self, plain: Int, anodes: Int) {
  counts: List<(Str, Int)> = [("plain", plain), ("anode", anodes)]
  fits = plain + anodes < @deck_space
  expect @team.set_spares(counts) == if fits { "done" } else { "400 too_many_spares" }
  if fits {
    for (kind, count) in counts { @wanted[kind] = count }
  }
}

// The new start is on the hour, from an hour ago on.
fn Model.change(edit self, pace_hours: Few?, start_hours: Hours?, deck_space: Few?) {
  var body = json.object(), pace = @pace, starts = @starts
  if pace_hours is some(hours) {
    pace = 1h * hours
    body = body.put("seconds_per_section", pace.seconds())
  }

  if start_hours is some(hours) {
    starts = in_hours(hours) - 90m
    body = body.put("starts", "{starts}")
  }

  if deck_space is some(sent) { body = body.put("deck_space", sent) }

  (outcome, space) = (@team.change(body.finish()), deck_space else @deck_space)
  if space < @deck.size {
    expect outcome == "409 deck_full"
  } else if space <= @wanted.values().sum() {
    expect outcome == "409 too_many_spares"
  } else {
    expect outcome == "done"
    @pace = pace
    @starts = starts
    @deck_space = space
  }
}

// A spare is one only until it's laid, rejected, returned or released.
fn Model.forget_gone_spares(edit self) {
  kept = @deck + @afloat()
  @spares.retain((number, _) => kept.has(number))
}

// These compare the two.

pub fn Model.expect_same_figures(self) {
  shown = @team.val.get(@team.path)
  expect shown.int_at("seconds_per_section") == @pace.seconds()
  expect time.parse(shown.text_at("starts")) == @starts
  expect shown.int_at("deck_space") == @deck_space
}

pub fn Model.expect_same_places(self) {
  afloat = @afloat()
  listed = @team.sue.get("{@team.path}/sections")
  count = @port.size + afloat.size + @deck.size + @laid.size + @rejected.size
  expect listed.int_at("sections.size") == count
  for i in 0..count {
    number = listed.int_at("sections.{i}.number")
    places = [
      ("port", @port),
      ("boat", afloat),
      ("deck", @deck),
      ("laid", @laid),
      ("rejected", @rejected),
    ]
    expect places.filter(place => place.1.has(number)).map(place => place.0)
      == [listed.text_at("sections.{i}.place")]
  }

  expect @team.needs() == @rejected.sorted().map(number => {
    met_by = @replaced_by.get(number).map(laid => "{laid}") else "open"
    "{number} {type_of(number)} {met_by}"
  })

  for _, boat in @boats {
    shown = @team.sue.get(boat.path)
    expect stacks(shown) == boat.stacks and (shown.text_at("status") == "alongside") == boat.is_here
  }

  (spares, forecast) = (@spares.keys().sorted(), @team.forecast())
  expect @team.spares() == spares
  for i, kind in ["plain", "anode"] {
    of_type = spares.filter(number => type_of(number) == kind)
    expect forecast.int_at("types.{i}.spares_wanted") == @wanted.get(kind)
    expect forecast.int_at("types.{i}.spares_on_boats") == of_type.count(each => afloat.has(each))
    expect forecast.json_at("types.{i}.spares_on_deck")
      == json.encode(of_type.filter(each => @deck.has(each)))
  }
}

// Checks every load on the board, claimed or not, as a captain would see it.
pub fn Model.expect_safe_loads(self) {
  board = @team.cal.get("{@team.path}/trips")
  var seen = List<Int>(), spares = @spares.keys()
  listed = json.parse(board.body)
  for i in 0..board.int_at("trips.size") {
    trip = "trips.{i}"
    var weight = 0
    expect board.int_at("{trip}.stacks.size") <= board.int_at("{trip}.boat.stacks")
    for stack in 0..board.int_at("{trip}.stacks.size") {
      height = board.int_at("{trip}.stacks.{stack}.size")
      expect height <= board.int_at("{trip}.boat.stack_height")
      expect List
        .filled_by(height, depth => board.int_at("{trip}.stacks.{stack}.{depth}.position"))
        .is_sorted()
      for depth in 0..height {
        number = board.int_at("{trip}.stacks.{stack}.{depth}.number")
        expect not seen.has(number)
        expect @port.has(number) == (board.text_at("{trip}.status") == "open")
        seen.push(number)
        is_spare = is_marked(listed.at("trips").item(i).at("stacks").item(stack).item(depth))
        if is_spare and @port.has(number) {
          spares.push(number)
          expect @is_within_count(spares, type_of(number))
        } else {
          expect is_spare == @spares.has(number)
        }

        weight += if type_of(number) == "anode" { 15 } else { 10 }
      }
    }

    expect weight <= board.int_at("{trip}.boat.max_weight_kg")
  }
}

// These act the rest of the work out, against a forecast.

// Lets the boats keep their times and the vessel make the lifts that it's told to, until it's
// stuck. That has to be where, when and why this field of an earlier forecast said.
pub fn Model.expect_true_forecast(edit self, foretold: Reply, field: Str) {
  while copy @line.get(@laid.size) is some(kind) {
    needed = @needed_at()
    wait(max(needed - Clock.now(), 0s) + 1s)  // A long wait can end a moment early.
    expect Clock.now() >= needed
    @receive_due_boats()
    if not @can_reach(kind) {
      expect foretold.int_at("{field}.position") == @laid.size + 1
      expect foretold.text_at("{field}.type") == kind
      expect foretold.text_at("{field}.at")[..13] == "{Clock.now()}"[..13]
      expect foretold.text_at("{field}.cause") == @cause_of_stop(kind)
      if @boats_offering(kind).map(boat => boat.arrives).min() is some(relief) {
        expect foretold.text_at("{field}.until")[..16] == "{relief}"[..16]
        awaited = foretold.text_at("{field}.trip")
        expect @boats_offering(kind)
          .any(boat => boat.path.ends_with(awaited) and boat.arrives == relief)
      }

      return
    }

    next = @follow_advice(kind)
    expect @lay(next)
  }

  expect foretold.json_at(field) == "null"
}

// When the forecast says that the next section is needed. The model reads the clock after each
// reply, so its times are a moment later than the server's.
fn Model.needed_at(self) -> Moment {
  said = time.parse(@team.forecast().text_at("next.needed_at")) else panic("that's no time")
  ready = @last_laid_at.map(last => last + @pace) else @starts
  expect said <= max(ready, Clock.now()) < said + 1s
  said
}

// Makes the lifts that the vessel is told to, and returns the section that it's then to lay.
fn Model.follow_advice(edit self, kind: Str) -> Int {
  reachable = @boats.values()
    .filter(boat => boat.is_here)
    .flat_map(
      boat => boat.stacks.flat_map(stack => copy stack.first_items(@deck_space - @deck.size))
    )
  needs_spare = (@deck + reachable).all(number => type_of(number) != kind or @spares.has(number))

  advice = @team.forecast()
  if needs_spare and has_type(@deck, kind) { expect advice.json_at("next.lift") == "[]" }
  for i in 0..advice.int_at("next.lift.size") { expect @lift(advice.int_at("next.lift.{i}")) }

  next = copy @deck.first_where(
    number => type_of(number) == kind and @spares.has(number) == needs_spare
  ) else panic("it wasn't lifted")
  var lifted = List<Int>()
  while @spare_to_lift() is some(spare) {
    expect @lift(spare)
    lifted.push(spare)
  }

  expect advice.json_at("next.lift_spares") == json.encode(lifted)
  next
}

// The lowest-numbered spare on top of a stack that's here, if it's for the next position or an
// earlier one, and the deck has room.
fn Model.spare_to_lift(self) -> Int? {
  if @deck.size == @deck_space { return none }
  here = @boats.values().filter(boat => boat.is_here).flat_map(boat => boat.stacks)
  tops = here.filter_map(stack => stack.first())
  tops.filter(top => @spares.get(top) is some(position) and position <= @laid.size + 1).min()
}

fn Model.can_reach(self, kind: Str) -> Bool {
  has_type(@deck, kind) or @boats_offering(kind).any(boat => boat.is_here)
}

// The boats that have this type near enough to the top for the deck's free space.
fn Model.boats_offering(self, kind: Str) -> List<ModelBoat> {
  free_space = @deck_space - @deck.size
  @boats.values()
    .filter(boat => boat.stacks.any(stack => has_type(stack.first_items(free_space), kind)))
}

// Why the vessel can't reach a section of this type.
fn Model.cause_of_stop(self, kind: Str) -> Text {
  is_afloat = @boats.values().any(boat => boat.stacks.any(stack => has_type(stack, kind)))
  if not is_afloat and not has_type(@port, kind) { return "no_stock" }
  if @deck.size == @deck_space { return "deck_full" }
  if not @boats_offering(kind).is_empty() { return "late_boat" }
  if is_afloat { "buried" } else { "no_trip" }
}
