// Plans the unclaimed loads and finds the first stop, by rehearsing the rest of the work.
//
// The vessel is taken to lay at its steady pace, and to lift sections only as it needs them. Each
// position in the line gets its section from the first of these that has one:
// 1. The deck.
// 2. A claimed boat, if the section's turn has come.
// 3. The port, by the earliest unclaimed trip that has room for it.
// 4. A claimed boat, by borrowing a section that was loaded for a later position.
//
// A boat counts only once it has arrived, and a section on it only if the deck has room for that
// section and all that lie on top of it. If none has one, the work stops until another boat comes.
// If no boat helps, the rehearsal ends, since nothing beyond that position can be laid.
import ./line { Kilograms, Kind, Number }
import ./load { Boat, Cargo, Load }

// A trip with its load. The load of an unclaimed trip starts empty.
pub data Voyage { trip: Text, arrives: Moment, load: Load }

pub data Situation {
  weights: List<Kilograms>,  // by type
  port: List<List<Number>>,  // by type, in the order that they're shipped
  deck: List<Kind>,
  deck_space: Int,
  to_lay: List<Kind>,
  next_position: Int,
  next_needed: Moment,
  pace: Duration,
  claimed: List<Voyage>,  // in the order that they were claimed
}

pub data Offer { trip: Text, arrives: Moment, boat: Boat }

pub type Cause =
  | late_boat(trip: Text, arrives: Moment)
  | deck_full  // of other types
  | buried     // too deep in a claimed load for the deck's free space
  | no_trip    // It's in port, but no trip has room for it.
  | no_stock

pub data Stop { at: Moment, position: Int, kind: Kind, cause: Cause }

pub data Plan {
  unclaimed: List<Voyage>,  // in the order of the offers
  first_stop: Stop?,
  // The sections to lift from a claimed boat, top first, to get the one that's needed next.
  next_lifts: List<Number>,
}

type Rehearsal {
  claimed: List<Voyage>,
  unclaimed: List<Voyage>,
  on_deck: List<Int>,  // by type
  free_space: Int,
  shipped: List<Size>,  // how many of each type have left the port
  time: Moment,
}

// A section that's ready to be laid. If it came from a claimed boat, it's the last of `lifts`.
data Supply { trip: Text = "", lifts: List<Number> = [] }

// The offers are filled in the order given, so pass the earliest first.
pub fn make(situation: Situation, offers: [Offer]) -> Plan {
  claim result.unclaimed.size == offers.size
  claim every i in 0..offers.size { result.unclaimed[i].load.boat == offers[i].boat }

  var rehearsal = Rehearsal(situation, offers)
  var first_stop: Stop? = none, next_lifts = List<Number>()
  for done, kind in situation.to_lay {
    position = situation.next_position + done
    needed = rehearsal.time
    supply = rehearsal.wait_for(situation, kind, position) else {
      cause = rehearsal.dead_end(situation, kind)
      first_stop = first_stop else Stop { at: needed, position, kind, cause }
      break
    }

    if rehearsal.time > needed and first_stop is none {
      first_stop = Stop {
        at: needed,
        position,
        kind,
        cause: :late_boat(supply.trip, rehearsal.time),
      }
    }

    if done == 0 { next_lifts = supply.lifts }
    rehearsal.time += situation.pace
  }

  Plan { unclaimed: rehearsal.unclaimed, first_stop, next_lifts }
}

fn Rehearsal.new(situation: Situation, offers: [Offer]) -> Rehearsal {
  var on_deck = List.filled(situation.weights.size, 0)
  for kind in situation.deck { on_deck[kind] += 1 }

  Rehearsal {
    claimed: situation.claimed,
    unclaimed: offers.map(offer => Voyage {
      trip: offer.trip,
      arrives: offer.arrives,
      load: Load(offer.boat),
    }),
    on_deck,
    free_space: situation.deck_space - situation.deck.size,
    shipped: List.filled(situation.weights.size, Size(0)),
    time: situation.next_needed,
  }
}

// Uses up a section of this type, first moving the time on to later arrivals if it has to.
fn Rehearsal.wait_for(edit self, situation: Situation, kind: Kind, position: Int) -> Supply? {
  loop {
    if @supply(situation, kind, position) is some(supply) { return supply }
    arrivals = @claimed.map(each => each.arrives) + @unclaimed.map(each => each.arrives)
    @time = try arrivals.filter(arrives => arrives > @time).min()
  }
}

fn Rehearsal.supply(edit self, situation: Situation, kind: Kind, position: Int) -> Supply? {
  if @on_deck[kind] > 0 {
    @on_deck[kind] -= 1
    @free_space += 1
    return Supply {}
  }

  @dig(kind, due_by: position)
    else @ship(situation, kind, position)
    else @dig(kind, due_by: Int.max_value())
}

// Takes a section from a claimed boat, and leaves those that lay on top of it on the deck.
fn Rehearsal.dig(edit self, kind: Kind, due_by: Int) -> Supply? {
  for edit voyage in @claimed {
    if voyage.arrives > @time { continue }
    slot = voyage.load.nearest(kind, reach: @free_space, due_by: due_by) else continue
    var lifts = List<Number>()
    for _ in 0..slot.depth {
      in_the_way = voyage.load.lift(slot.stack)
      @on_deck[in_the_way.kind] += 1
      @free_space -= 1
      lifts.push(in_the_way.number)
    }

    lifts.push(voyage.load.lift(slot.stack).number)
    return Supply { trip: voyage.trip, lifts }
  }

  none
}

// Adds a section from the port to an unclaimed load.
fn Rehearsal.ship(edit self, situation: Situation, kind: Kind, position: Int) -> Supply? {
  if @free_space == 0 { return none }
  number = try situation.port[kind].get(@shipped[kind])
  cargo = Cargo { number, kind, weight_kg: situation.weights[kind], position }
  for edit voyage in @unclaimed {
    if voyage.arrives <= @time and voyage.load.add(cargo) {
      @shipped[kind] += 1
      return Supply { trip: voyage.trip }
    }
  }

  none
}

// Says why a section of this type can't be had, even when every boat has arrived.
fn Rehearsal.dead_end(self, situation: Situation, kind: Kind) -> Cause {
  is_afloat = @claimed.any(voyage => voyage.load.cargo().any(cargo => cargo.kind == kind))
  is_in_port = @shipped[kind] < situation.port[kind].size
  if not is_afloat and not is_in_port { return :no_stock }
  if @free_space == 0 { :deck_full } else if is_afloat { :buried } else { :no_trip }
}
