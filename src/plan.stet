// Plans the unclaimed loads and finds the first stop, by rehearsing the rest of the work.
//
// The vessel is taken to lay at its steady pace, and to lift sections only as it needs them. Each
// position in the line gets its section from the first of these that has one:
// 1. The deck.
// 2. A claimed boat, if the section's turn has come.
// 3. The port, by the earliest unclaimed trip that has room for it.
// 4. A claimed boat, by borrowing a section that was loaded for a later position.
// 5. The spares on deck.
// 6. The spares on a claimed boat.
//
// The first four leave spares alone, except to lift any that are in the way. Before each lay, the
// spares whose turn has come are lifted to the deck, as far as it has room. If the position's
// section came from the port, its type's missing spares then follow it, on the same trip.
//
// A boat counts only once it has arrived, and a section on it only if the deck has room for that
// section and all that lie on top of it. If none has one, the work stops until another boat comes.
// If no boat helps, the rehearsal ends, since nothing beyond that position can be laid.
import ./line { Kilograms, Kind, Number, SpareCounts }
import ./load { Boat, Cargo, Load }

// A trip with its load. The load of an unclaimed trip starts empty.
pub data Voyage { trip: Text, arrives: Moment, load: Load }

pub data Situation {
  weights: List<Kilograms>,  // by type
  port: List<List<Number>>,  // by type, in the order that they're shipped
  deck: List<Kind>,          // apart from spares
  spares_on_deck: List<Kind>,
  spares_wanted: SpareCounts,
  deck_space: Int,
  to_lay: List<Kind>,
  next_position: Int,
  next_needed: Moment,
  pace: Duration,
  claimed: List<Voyage>,  // in the order that they were claimed
}

// The situation if these claimed boats never come. Their sections aren't back in port.
pub fn Situation.without(self, trips: [Text]) -> Situation {
  Situation { ..self, claimed: @claimed.filter(voyage => not trips.has(voyage.trip)) }
}

pub data Offer { trip: Text, arrives: Moment, boat: Boat }

pub type Cause =
  | late_boat(trip: Text, arrives: Moment)
  | deck_full  // of other types
  | buried     // too deep in a claimed load for the deck's free space
  | no_trip    // It's in port, but no trip has room for it.
  | no_stock

pub data Stop { at: Moment, position: Int, kind: Kind, cause: Cause }

// What the vessel should lift from the claimed boats before its next lay.
pub data Advice {
  lifts: List<Number> = [],        // top first, to get the section that's needed
  spare_lifts: List<Number> = [],  // after those
}

pub data Plan {
  unclaimed: List<Voyage>,  // in the order of the offers
  first_stop: Stop?,
  advice: Advice,
}

// The lists count sections by type.
type Deck { spares: List<Int>, others: List<Int>, free_space: Int }

fn Deck.put(edit self, kind: Kind, is_spare: Bool) {
  edit counts = if is_spare { @spares } else { @others }
  counts[kind] += 1
  @free_space -= 1
}

// Returns false if there's no such section.
fn Deck.use_up(edit self, kind: Kind, is_spare: Bool) -> Bool {
  edit counts = if is_spare { @spares } else { @others }
  if counts[kind] == 0 { return false }
  counts[kind] -= 1
  @free_space += 1
  true
}

// A section that's being laid has been used up already, but needs its room until the lay.
fn Deck.has_room_for_spare(self) -> Bool { @free_space > 1 }

type Rehearsal {
  claimed: List<Voyage>,  // in the order that they're tried
  unclaimed: List<Voyage>,
  deck: Deck,
  were_spares_claimed: Bool,  // If not, there's no need to search the boats for them.
  missing_spares: List<Int>,  // by type. A spare that the plan uses up doesn't become missing.
  shipped: List<Size>,        // how many of each type have left the port
  time: Moment,
}

// Where the section that's ready to be laid came from.
type Supply =
  | deck
  | claimed_boat(trip: Text, lifts: List<Number>)  // It's the last of the lifts.
  | port(offer: Size)                              // by this one of the unclaimed trips

fn Supply.advice(self, spare_lifts: List<Number>) -> Advice {
  match self {
    :deck => Advice { spare_lifts }
    :claimed_boat(_, lifts) => Advice { lifts, spare_lifts }
    // An open trip is to bring the section, and any lift before it's claimed could change its load.
    :port(_) => Advice {}
  }
}

// Whether this is a section in port, listed with its type's weight, and labeled with a position
// that is still to be laid and takes its type.
pub spec fn Situation.calls_for(self, cargo: Cargo) -> Bool {
  @port.get(cargo.kind) is some(numbers)
    and numbers.has(cargo.number)
    and @weights.get(cargo.kind) == cargo.weight_kg
    and @takes(cargo.kind, cargo.position)
}

pub spec fn Situation.takes(self, kind: Kind, position: Int) -> Bool {
  0 <= position - @next_position < @to_lay.size and @to_lay[position - @next_position] == kind
}

pub spec fn Situation.calls_for_all(self, voyages: [Voyage]) -> Bool {
  every voyage in voyages {
    every cargo: Cargo {
      if voyage.load.carries(cargo) { @calls_for(cargo) }
    }
  }
}

// Whether no number is in port twice, under one type or two.
pub spec fn Situation.has_distinct_stock(self) -> Bool {
  every kind, numbers in @port {
    every other_kind, others in @port {
      every i, number in numbers {
        every j, other in others {
          if number == other { kind == other_kind and i == j }
        }
      }
    }
  }
}

pub spec fn times_loaded(voyages: [Voyage], number: Int) -> Int {
  voyages.sum(voyage => voyage.load.times_listed(number))
}

pub spec fn spares_loaded(voyages: [Voyage], kind: Int) -> Int {
  voyages.sum(voyage => voyage.load.spares_of(kind))
}

// Whether this many more spares of a type would leave it within its count, with those on deck and
// on claimed boats. It may be past that already, if the count was lowered, so adding none is
// allowed.
pub spec fn Situation.allows_spares(self, kind: Int, more: Int) -> Bool {
  held = @spares_on_deck.count(each => each == kind) + spares_loaded(@claimed, kind)
  more == 0 or held + more <= (@spares_wanted.by_kind.get(kind) else 0)
}

spec fn are_for(voyages: [Voyage], offers: [Offer]) -> Bool {
  voyages.size == offers.size and every i, offer in offers {
    voyages[i].trip == offer.trip and voyages[i].load.boat == offer.boat
  }
}

// Whether no section has been loaded twice, and none has been loaded that's still to be shipped.
spec fn Rehearsal.has_no_repeats(self, situation: Situation) -> Bool {
  (every number: Int { times_loaded(@unclaimed, number) <= 1 })
    and every kind, numbers in situation.port {
      every i, number in numbers {
        if i >= (@shipped.get(kind) else 0) { times_loaded(@unclaimed, number) == 0 }
      }
    }
}

// Whether the counts allow the spares that have been offered, and also those that are still
// missing.
spec fn Rehearsal.keeps_to_counts(self, situation: Situation) -> Bool {
  every kind: Int {
    missing = @missing_spares.get(kind) else 0
    missing >= 0 and situation.allows_spares(kind, spares_loaded(@unclaimed, kind) + missing)
  }
}

// The offers are filled in the order given, so pass the earliest first.
pub fn make(situation: Situation, offers: [Offer]) -> Plan {
  claim result.unclaimed.size == offers.size
  claim every i in 0..offers.size { result.unclaimed[i].load.boat == offers[i].boat }
  claim every i in 0..offers.size { result.unclaimed[i].trip == offers[i].trip }
  claim situation.calls_for_all(result.unclaimed)

  // No section is offered twice, in one load or in two.
  claim if situation.has_distinct_stock() {
    every number: Int { times_loaded(result.unclaimed, number) <= 1 }
  }

  // All the offers together take no type past its count of spares.
  claim every kind: Int {
    situation.allows_spares(kind, spares_loaded(result.unclaimed, kind))
  }

  var rehearsal = Rehearsal(situation, offers)
  var first_stop: Stop? = none, advice = Advice {}
  for done, kind in situation.to_lay {
    invariant if situation.has_distinct_stock() { rehearsal.has_no_repeats(situation) }
    invariant rehearsal.keeps_to_counts(situation)

    position = situation.next_position + done
    needed = rehearsal.time
    supply = rehearsal.wait_for(situation, kind, position) else {
      cause = rehearsal.dead_end(situation, kind)
      first_stop = first_stop else Stop { at: needed, position, kind, cause }
      break
    }

    if rehearsal.time > needed and first_stop is none {
      cause = Cause.late_boat(rehearsal.awaited_trip(supply), rehearsal.time)
      first_stop = Stop { at: needed, position, kind, cause }
    }

    spare_lifts = rehearsal.lift_spares(position)
    if supply is :port(offer) { rehearsal.ship_spares(situation, kind, position, offer) }
    if position == situation.next_position { advice = supply.advice(spare_lifts) }

    rehearsal.time += situation.pace
  }

  Plan { unclaimed: rehearsal.unclaimed, first_stop, advice }
}

fn Rehearsal.new(situation: Situation, offers: [Offer]) -> Rehearsal {
  claim are_for(result.unclaimed, offers)
  claim situation.calls_for_all(result.unclaimed)
  claim every number: Int { times_loaded(result.unclaimed, number) == 0 }
  claim result.keeps_to_counts(situation)

  zeros = List.filled(situation.weights.size, 0)
  var deck = Deck { spares: zeros, others: zeros, free_space: situation.deck_space }
  for kind in situation.deck { deck.put(kind, is_spare: false) }
  for kind in situation.spares_on_deck { deck.put(kind, is_spare: true) }

  // When two boats have a section for a position, the one that isn't used is left on top of the
  // rest of its load. So use the boat that's loaded furthest along the line, or on a tie the last
  // claimed.
  claimed = situation.claimed.sorted_by(voyage => voyage.load.last_position).reversed()

  afloat = situation.claimed.flat_map(voyage => voyage.load.spare_kinds())
  Rehearsal {
    claimed,
    unclaimed: offers.map(offer => Voyage {
      trip: offer.trip,
      arrives: offer.arrives,
      load: Load(offer.boat),
    }),
    deck,
    were_spares_claimed: not afloat.is_empty(),
    missing_spares: situation.missing_spares(afloat),
    shipped: List.filled(situation.weights.size, Size(0)),
    time: situation.next_needed,
  }
}

// By type. `afloat` has the type of each spare on a claimed boat.
fn Situation.missing_spares(self, afloat: [Kind]) -> List<Int> {
  proved require every kind: Int {
    afloat.count(each => each == kind) == spares_loaded(@claimed, kind)
  }

  claim every kind, missing in result { missing >= 0 and @allows_spares(kind, missing) }

  List.filled_by(@spares_wanted.by_kind.size, kind => {
    held = @spares_on_deck.count(each => each == kind) + afloat.count(each => each == kind)
    max(@spares_wanted.by_kind[kind] - held, 0)
  })
}

// Whether all that `make` claims of the unclaimed loads still holds, if it did before.
spec fn Rehearsal.follows(self, before: Rehearsal, situation: Situation) -> Bool {
  @unclaimed.size == before.unclaimed.size
    and (every i, voyage in @unclaimed {
      voyage.trip == before.unclaimed[i].trip and voyage.load.boat == before.unclaimed[i].load.boat
    })
    and (not situation.calls_for_all(before.unclaimed) or situation.calls_for_all(@unclaimed))
    and (not situation.has_distinct_stock()
      or not before.has_no_repeats(situation)
      or @has_no_repeats(situation))
    and (not before.keeps_to_counts(situation) or @keeps_to_counts(situation))
}

// Uses up a section of this type, first moving the time on to later arrivals if it has to.
fn Rehearsal.wait_for(edit self, situation: Situation, kind: Kind, position: Int) -> Supply? {
  proved require situation.takes(kind, position)
  claim @follows(old self, situation)

  loop {
    if @supply(situation, kind, position) is some(supply) { return supply }
    arrivals = @claimed.map(each => each.arrives) + @unclaimed.map(each => each.arrives)
    @time = try arrivals.filter(arrives => arrives > @time).min()
  }
}

// The trip that ended a wait for this section.
fn Rehearsal.awaited_trip(self, supply: Supply) -> Text {
  match supply {
    :claimed_boat(trip, _) => trip
    :port(offer) => @unclaimed[offer].trip
    :deck => panic("the deck gained a section during a wait")
  }
}

// Tries each source, in the order that's given at the top of this file.
fn Rehearsal.supply(edit self, situation: Situation, kind: Kind, position: Int) -> Supply? {
  proved require situation.takes(kind, position)
  claim @follows(old self, situation)

  @take_from_deck(kind, is_spare: false)
    else @dig(kind, is_spare: false, due_by: position)
    else @ship(situation, kind, position)
    else @borrow(kind, is_spare: false)
    else @take_from_deck(kind, is_spare: true)
    else @borrow(kind, is_spare: true)
}

fn Rehearsal.take_from_deck(edit self, kind: Kind, is_spare: Bool) -> Supply? {
  if @deck.use_up(kind, is_spare) { :deck } else { none }
}

const end_of_any_line = Int.max_value()

// Takes a section from a claimed boat, even one that was loaded for a later position.
fn Rehearsal.borrow(edit self, kind: Kind, is_spare: Bool) -> Supply? {
  @dig(kind, is_spare, due_by: end_of_any_line)
}

// Takes from a claimed boat a section that was loaded for the position `due_by` or an earlier one,
// and leaves those that lay on top of it on the deck.
fn Rehearsal.dig(edit self, kind: Kind, is_spare: Bool, due_by: Int) -> Supply? {
  claim identical(@unclaimed, old @unclaimed) and identical(@shipped, old @shipped)

  for edit voyage in @claimed {
    if voyage.arrives > @time { continue }
    slot =
      voyage.load.nearest(kind, is_spare, reach: @deck.free_space, due_by: due_by) else continue
    var lifts = List<Number>()
    for _ in 0..slot.depth {
      in_the_way = voyage.load.lift(slot.stack)
      @deck.put(in_the_way.kind, in_the_way.is_spare)
      lifts.push(in_the_way.number)
    }

    lifts.push(voyage.load.lift(slot.stack).number)
    return :claimed_boat(voyage.trip, lifts)
  }

  none
}

// Lifts to the deck the claimed boats' spares for this position and earlier ones, while it has
// room.
fn Rehearsal.lift_spares(edit self, position: Int) -> List<Number> {
  claim identical(@unclaimed, old @unclaimed) and identical(@shipped, old @shipped)

  var lifts = List<Number>()
  while @were_spares_claimed and @deck.has_room_for_spare() {
    (boat, stack) = @lowest_spare_on_top(due_by: position) else break
    spare = @claimed[boat].load.lift(stack)
    @deck.put(spare.kind, is_spare: true)
    lifts.push(spare.number)
  }

  lifts
}

// The claimed boat and the stack whose top is the lowest-numbered spare that's here and due.
fn Rehearsal.lowest_spare_on_top(self, due_by: Int) -> (Size, Size)? {
  var best: (Size, Size)? = none, lowest = Int.max_value()
  for boat, voyage in @claimed {
    if voyage.arrives > @time { continue }
    for stack, pile in voyage.load.stacks {
      top = pile.first() else continue
      if top.is_spare and top.position <= due_by and top.number < lowest {
        best = (boat, stack)
        lowest = top.number
      }
    }
  }

  best
}

// Adds a section from the port to an unclaimed load.
fn Rehearsal.ship(edit self, situation: Situation, kind: Kind, position: Int) -> Supply? {
  proved require situation.takes(kind, position)
  claim @follows(old self, situation)

  if @deck.free_space == 0 { return none }
  cargo = try @next_in_port(situation, kind, position, is_spare: false)
  for offer, edit voyage in @unclaimed {
    if voyage.arrives <= @time and voyage.load.add(cargo) {
      @shipped[kind] += 1
      return :port(offer)
    }
  }

  none
}

// Adds a type's missing spares to the unclaimed load that has just taken this position's section.
// They're on top of it by now and the deck has room for them, so they'll be lifted before the lay.
fn Rehearsal.ship_spares(edit self, situation: Situation, kind: Kind, position: Int, offer: Size) {
  proved require situation.takes(kind, position)
  claim @follows(old self, situation)

  while @missing_spares[kind] > 0 and @deck.has_room_for_spare() {
    spare = @next_in_port(situation, kind, position, is_spare: true) else return
    if not @unclaimed[offer].load.add(spare) { return }
    @shipped[kind] += 1
    @missing_spares[kind] -= 1
    @deck.put(kind, is_spare: true)
  }
}

fn Rehearsal.next_in_port(
  self,
  situation: Situation,
  kind: Kind,
  position: Int,
  is_spare: Bool,
) -> Cargo? {
  number = try situation.port[kind].get(@shipped[kind])
  Cargo { number, kind, weight_kg: situation.weights[kind], position, is_spare }
}

// Says why a section of this type can't be had, even when every boat has arrived.
fn Rehearsal.dead_end(self, situation: Situation, kind: Kind) -> Cause {
  is_afloat = @claimed.any(voyage => voyage.load.cargo().any(cargo => cargo.kind == kind))
  is_in_port = @shipped[kind] < situation.port[kind].size
  if not is_afloat and not is_in_port { return :no_stock }
  if @deck.free_space == 0 { :deck_full } else if is_afloat { :buried } else { :no_trip }
}
