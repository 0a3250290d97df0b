// In these tests a line is written as letters. Type a weighs 10 kg and b 15 kg, and their sections
// in port are numbered from 100 and 200. One is laid each hour from hour 10. On deck or on a boat,
// a capital letter is a spare.

fn hour(n: Int) -> Moment { Moment.epoch() + 1h * n }

fn kinds(letters: [u8]) -> List<Kind> {
  letters.map(letter => Kind(Int(letter.lower_ascii()) - 97))
}

fn is_capital(letter: u8) -> Bool { letter is 'A'..='Z' }

fn situation(
  letters: Str,
  a: Size = 9,
  b: Size = 9,
  deck: Str = "",
  deck_space: Int = 2,
  claimed: List<Voyage> = [],
  wanted: Str = "",  // the spares to keep
) -> Situation {
  Situation {
    weights: [10, 15],
    port: [List.filled_by(a, i => Number(100 + i)), List.filled_by(b, i => Number(200 + i))],
    deck: kinds(deck.bytes.filter(letter => not is_capital(letter))),
    spares_on_deck: kinds(deck.bytes.filter(is_capital)),
    spares_wanted: SpareCounts { by_kind: [wanted.count("A"), wanted.count("B")] },
    deck_space,
    to_lay: kinds(letters),
    next_position: 1,
    next_needed: hour(10),
    pace: 1h,
    claimed,
  }
}

fn offer(
  trip: Str,
  arrives: Int,
  height: load.StackHeight = 3,
  max_weight_kg: Kilograms = 100,
) -> Offer {
  Offer {
    trip,
    arrives: hour(arrives),
    boat: Boat { max_weight_kg, stacks: 1, stack_height: height },
  }
}

// A claimed boat with one stack. Its sections' positions run from `first` on, with each spare
// sharing the one above it. Their numbers run from `first` plus `base`.
fn claimed(trip: Str, arrives: Int, letters: Str, first: Int = 1, base: Int = 0) -> Voyage {
  var stacked = Load(Boat { max_weight_kg: 1_000, stacks: 1, stack_height: 15 })
  var position = first - 1
  for i, kind in kinds(letters) {
    is_spare = is_capital(letters[i])
    if i == 0 or not is_spare { position += 1 }
    expect stacked.add(Cargo { number: base + first + i, kind, weight_kg: 10, position, is_spare })
  }

  Voyage { trip, arrives: hour(arrives), load: stacked }
}

fn numbers(plan: Plan) -> List<List<Int>> {
  plan.unclaimed.map(voyage => voyage.load.stacks[0].map(cargo => Int(cargo.number)))
}

test "trips carry the line in order, less what is on deck" {
  plan = make(situation("aabaab", deck: "a"), [offer("x", 9), offer("y", 9), offer("z", 9)])
  expect numbers(plan) == [[100, 200, 101], [102, 201], []]
  expect plan.first_stop is none
}

test "a boat that arrives just as it's needed is in time, and an hour later it stops the work" {
  expect make(situation("aaab"), [offer("x", 10), offer("y", 13)]).first_stop is none

  plan = make(situation("aaab"), [offer("x", 10), offer("y", 14)])
  expect numbers(plan) == [[100, 101, 102], [200]]
  expect plan.first_stop
    == Stop { at: hour(13), position: 4, kind: 1, cause: :late_boat("y", hour(14)) }
}

test "a section that's too heavy for one boat goes on the next" {
  plan = make(situation("aba"), [offer("x", 9, max_weight_kg: 20), offer("y", 9)])
  expect numbers(plan) == [[100, 101], [200]]
}

test "an unclaimed trip follows on from a claimed one, and stands in for it when it's late" {
  on_time = make(situation("abbaa", claimed: [claimed("x", 9, "ab")]), [offer("y", 10)])
  expect numbers(on_time) == [[200, 100, 101]] and on_time.first_stop is none

  late = make(situation("abbaa", claimed: [claimed("x", 12, "ab")]), [offer("y", 10)])
  expect numbers(late) == [[100, 200, 101]] and late.first_stop is none
}

test "an earlier trip keeps its positions when a later one is claimed first" {
  plan = make(situation("abab", claimed: [claimed("y", 9, "ab", first: 3)]), [offer("x", 9)])
  expect numbers(plan) == [[100, 200]]
}

test "the boat that's loaded furthest is used first, or on a tie the last claimed" {
  // Each boat has position 1, and is loaded as far as this.
  lengths = [each(1..=2), each(1..=2), each(1..=2)]
  boats = List.filled_by(3, i => claimed("{i}", 9, "a".repeat(lengths[i]), base: 10 * i))
  chosen = lengths.find_last_where(length => length == lengths.max()) else panic("there's no boat")
  expect make(situation("aa", claimed: boats), []).advice.lifts == [10 * chosen + 1]
}

test "the vessel digs for a section only as deep as its deck allows" {
  boats = [claimed("x", 9, "bba")]
  roomy = make(situation("abb", deck_space: 3, claimed: boats), [])
  expect roomy.first_stop is none and roomy.advice.lifts == [1, 2, 3]

  expect make(situation("abb", claimed: boats), []).first_stop?.cause == :buried
  expect numbers(make(situation("abb", claimed: boats), [offer("y", 9)])) == [[100]]
}

test "a stop that no boat ends has its cause, and nothing beyond it is loaded" {
  no_stock = make(situation("aba", b: 0), [offer("x", 9)])
  expect no_stock.first_stop == Stop { at: hour(11), position: 2, kind: 1, cause: :no_stock }
  expect numbers(no_stock) == [[100]]

  expect make(situation("aaaa"), [offer("x", 9)]).first_stop?.cause == :no_trip
  expect make(situation("abb", deck: "bb"), [offer("x", 9)]).first_stop?.cause == :deck_full
}

test "a finished line needs nothing" {
  plan = make(situation(""), [offer("x", 9)])
  expect plan.first_stop is none and numbers(plan) == [[]]
}

fn advice(given: Situation) -> (List<Number>, List<Number>) {
  Advice { lifts, spare_lifts } = make(given, []).advice
  (lifts, spare_lifts)
}

test "spares are lifted lowest first, while there's room beside the section to be laid" {
  boats = [claimed("x", 9, "aAA", base: 20), claimed("y", 10, "BB", base: 10)]
  expect advice(situation("a", deck_space: 9, claimed: boats)) == ([21], [11, 12, 22, 23])
  expect advice(situation("a", deck_space: 4, claimed: boats)) == ([21], [11, 12, 22])
  expect advice(situation("a", deck: "bB", deck_space: 4, claimed: boats)) == ([21], [11])
  expect advice(situation("a", deck: "a", deck_space: 2, claimed: boats)) == ([], [11])
}

test "a spare is left if it's covered, for a later position or not yet here" {
  for other in [claimed("y", 9, "bB"), claimed("y", 9, "B", first: 2), claimed("y", 11, "B")] {
    expect advice(situation("a", deck: "a", claimed: [other])) == ([], [])
  }
}

test "spares are lifted after a wait for the section, but not if it can't be had" {
  expect advice(situation("a", claimed: [claimed("x", 12, "aA")])) == ([1], [2])
  expect advice(situation("a", claimed: [claimed("x", 9, "B")])) == ([], [])
}

test "a spare is used only instead of stopping or waiting, and one on deck goes first" {
  (later, spare) = (claimed("x", 9, "a", first: 5), claimed("y", 9, "A", first: 7))
  expect advice(situation("a", deck: "A", claimed: [later, spare])) == ([5], [])
  expect advice(situation("a", deck: "A", claimed: [spare])) == ([], [])
  expect advice(situation("a", claimed: [spare, claimed("z", 11, "a")])) == ([7], [])
  expect numbers(make(situation("a", deck: "A"), [offer("x", 10)])) == [[100]]

  late_offer = make(situation("aa", deck: "A"), [offer("x", 11)])
  expect late_offer.first_stop is none and late_offer.unclaimed[0].load.last_position == 2
}

test "a spare that's lifted out of the way is still kept until last" {
  given = situation("abb", a: 0, deck_space: 3, claimed: [claimed("x", 9, "Ba")])
  expect advice(given) == ([1, 2], [])
  expect numbers(make(given, [offer("y", 9)])) == [[200, 201]]
  expect make(given, []).first_stop?.position == 3
}

test "spares take up the room that digging would need" {
  other = claimed("y", 9, "bba", first: 3)
  stop_beside = make(situation("aa", deck_space: 3, claimed: [claimed("x", 9, "aB"), other]), [])
  expect stop_beside.first_stop == Stop { at: hour(11), position: 2, kind: 0, cause: :buried }
}

// Each unclaimed load's spares, as their numbers and positions.
fn spares(plan: Plan) -> List<Text> {
  plan.unclaimed.map(voyage => {
    listed = voyage.load.cargo().filter(cargo => cargo.is_spare)
    listed.map(cargo => "{cargo.number}@{cargo.position}").join(" ")
  })
}

test "missing spares follow their type's next section, as far as the port, boat and deck allow" {
  (given, roomy) = (situation("baa", deck_space: 3, wanted: "AA"), offer("x", 9, height: 9))
  expect numbers(make(given, [roomy])) == [[200, 100, 101, 102, 103]]
  expect spares(make(given, [roomy])) == ["101@2 102@2"]
  expect spares(make(given, [offer("x", 9), offer("y", 9)])) == ["101@2", "103@3"]
  expect spares(make(situation("baa", a: 2, deck_space: 3, wanted: "AA"), [roomy])) == ["101@2"]

  crowded = situation("aba", deck: "b", deck_space: 3, wanted: "AA")
  expect spares(make(crowded, [roomy])) == ["101@1 103@3"]
}

test "a spare isn't missing while it's on a late boat, or on deck and about to be used" {
  late = situation("aa", deck_space: 3, claimed: [claimed("x", 20, "aA")], wanted: "AA")
  expect spares(make(late, [offer("y", 9, height: 9)])) == ["101@1"]

  used = make(situation("aa", deck: "A", wanted: "A"), [offer("y", 11)])
  expect used.first_stop is none and numbers(used) == [[100]]
}

test "a claimed boat's spares get the room on deck before more are offered" {
  given = situation("aa", claimed: [claimed("x", 9, "B")], wanted: "A")
  expect numbers(make(given, [offer("y", 9)])) == [[100, 101]]
  expect spares(make(given, [offer("y", 9)])) == [""]
}

// Small generated worlds, in which ties, shortages and jammed decks are common.
type Letter = a | b
type Letters = List<Letter> where it.size <= 12
type Piece = a | b | spare_a | spare_b
type Pieces = List<Piece> where it.size <= 12
type Hour = Int where 8 <= it <= 20
type Few = Int where 1 <= it <= 4
type Stock = Int where 0 <= it <= 8
data DrawnClaim { arrives: Hour, cargo: Pieces, first: Few }
data DrawnOffer { arrives: Hour, stacks: Few, height: Few, tens_of_kg: Few }
type DrawnClaims = List<DrawnClaim> where it.size <= 3
type DrawnOffers = List<DrawnOffer> where it.size <= 4

data World {
  line: Letters,
  a: Stock,
  b: Stock,
  deck: Pieces,
  deck_space: Few,
  claims: DrawnClaims,
  offers: DrawnOffers,
  has_spares: Bool,
  wanted: Letters,
}

fn spell(letters: [Letter]) -> Text { letters.map(letter => letter.name).join("") }

fn World.spell(self, pieces: [Piece]) -> Text {
  letters = pieces.map(piece => ["a", "b", "A", "B"][Int(piece)]).join("")
  if @has_spares { letters } else { letters.lower_ascii() }
}

fn World.situation(self) -> Situation {
  boats = List.filled_by(@claims.size, i => {
    claimed("claimed {i}", @claims[i].arrives, @spell(@claims[i].cargo), @claims[i].first, 20 * i)
  })

  deck = @spell(@deck.first_items(@deck_space))
  wanted = spell(@wanted.first_items(if @has_spares { @deck_space - 1 } else { 0 })).upper_ascii()
  situation(spell(@line), @a, @b, deck, @deck_space, boats, wanted)
}

fn World.sorted_offers(self) -> List<Offer> {
  drawn = @offers.sorted_by(each => each.arrives)
  List.filled_by(drawn.size, i => {
    DrawnOffer { arrives, stacks, height, tens_of_kg } = drawn[i]
    boat = Boat { max_weight_kg: 10 * tens_of_kg, stacks, stack_height: height }
    Offer { trip: "offer {i}", arrives: hour(arrives), boat }
  })
}

test "planned cargo comes from the port, once each, and is what its position needs" (world: World) {
  given = world.situation()
  var seen_numbers = Set<Int>(), seen_positions = Set<Int>()
  for voyage in make(given, world.sorted_offers()).unclaimed {
    for cargo in voyage.load.cargo() {
      expect not seen_numbers.has(cargo.number)
      expect cargo.is_spare or not seen_positions.has(cargo.position)
      expect given.port[cargo.kind].has(cargo.number)
      expect cargo.kind == given.to_lay[cargo.position - 1]
      expect cargo.weight_kg == given.weights[cargo.kind]
      seen_numbers.add(cargo.number)
      if not cargo.is_spare { seen_positions.add(cargo.position) }
    }
  }
}

test "each spare goes with its position's own section, and none is past its count" (world: World) {
  given = world.situation()
  var held = given.spares_on_deck + given.claimed.flat_map(voyage => voyage.load.spare_kinds())
  for voyage in make(given, world.sorted_offers()).unclaimed {
    listed = voyage.load.cargo()
    for spare in listed.filter(cargo => cargo.is_spare) {
      expect listed.any(own => own.position == spare.position and not own.is_spare)
      held.push(spare.kind)
      expect held.count(kind => kind == spare.kind) <= given.spares_wanted.by_kind[spare.kind]
    }
  }
}

test "claiming a trip as it's offered changes no other load, and not the stop" (world: World) {
  offers = world.sorted_offers()
  before = make(world.situation(), offers)
  for chosen, voyage in before.unclaimed {
    var given = world.situation()
    given.claimed.push(voyage)
    for cargo in voyage.load.cargo() {
      given.port[cargo.kind].retain(number => number != cargo.number)
    }

    after = make(given, offers.filter(each => each.trip != offers[chosen].trip))
    expect after.unclaimed == before.unclaimed.filter(each => each.trip != voyage.trip)
    expect after.first_stop?.at == before.first_stop?.at
  }
}

fn Situation.all_on_deck(self) -> List<Kind> { @deck + @spares_on_deck }

// The first position for which too few sections of its type have arrived. It ignores stacking.
fn first_shortfall(given: Situation, voyages: [Voyage]) -> Int? {
  for done, kind in given.to_lay {
    arrived = voyages.filter(voyage => voyage.arrives <= hour(10 + done))
    cargo = arrived.flat_map(voyage => voyage.load.cargo())
    have = given.all_on_deck().count(each => each == kind) + cargo.count(each => each.kind == kind)
    if have < given.to_lay[..done + 1].count(each => each == kind) { return done + 1 }
  }

  none
}

test "the stop is never later than a count of the pipe says" (world: World) {
  given = world.situation()
  plan = make(given, world.sorted_offers())
  if first_shortfall(given, given.claimed + plan.unclaimed) is some(position) {
    expect plan.first_stop is some(stop) and stop.position <= position
  }
}

test "with room on deck to dig, the stop is just where a count of the pipe says" (world: World) {
  given = Situation { ..world.situation(), deck_space: 100 }
  plan = make(given, world.sorted_offers())
  expect plan.first_stop?.position == first_shortfall(given, given.claimed + plan.unclaimed)
  if plan.first_stop is some(stop) {
    expect stop.at == hour(9 + stop.position) and stop.kind == given.to_lay[stop.position - 1]
  }
}

// A line of ten, with a section for each position on one of two boats that are in time. Two other
// boats come as the work goes on, with any cargo. The deck has room for at least one more.
type OneOrTwo = Int where 1 <= it <= 2
data OtherBoat { arrives: Hour, cargo: [Letter; 4], first: Few }

data Cover {
  line: [Letter; 10],
  carriers: [OneOrTwo; 8],
  stacks: OneOrTwo,
  deck: Letters,
  deck_space: Few,
  others: [OtherBoat; 2],
  spares_after: [Bool; 5],  // whether each of the first five positions has a spare
}

// Each boat also has one of the last two positions, so both go further than the others.
fn Cover.loads_in_order(self, has_spares: Bool) -> List<Voyage> {
  boat = Boat { max_weight_kg: 1_000, stacks: @stacks, stack_height: 15 }
  var boats =
    List.filled_by(2, i => Voyage { trip: "in order {i}", arrives: hour(9), load: Load(boat) })
  for i, kind in kinds(spell(@line)) {
    carrier = if i < 8 { @carriers[i] - 1 } else { i - 8 }
    own = Cargo { number: 50 + i, kind, weight_kg: 10, position: i + 1 }
    expect boats[carrier].load.add(own)
    if has_spares and @spares_after.get(i) == true {
      expect boats[carrier].load.add(Cargo { ..own, number: 70 + i, is_spare: true })
    }
  }

  boats
}

test "loads that are stacked as the line needs aren't jammed by others for the same positions" (
  cover: Cover,
) {
  // With spares, each of the other boats has one on top, and the deck has room for them all as
  // well.
  has_spares = each(false, true)
  others = List.filled_by(2, i => {
    OtherBoat { arrives, cargo, first } = cover.others[i]
    letters = (if has_spares { ["A", "B"][i] } else { "" }) + spell(cargo)
    claimed("other {i}", arrives, letters, first, base: 20 * i)
  })

  claimed_first = each(0..=2)
  boats = others[..claimed_first] + cover.loads_in_order(has_spares) + others[claimed_first..]
  given = situation(
    spell(cover.line),
    deck: spell(cover.deck.first_items(cover.deck_space - 1)),
    deck_space: cover.deck_space + boats.sum(voyage => voyage.load.spare_kinds().size),
    claimed: boats,
  )
  expect make(given, []).first_stop is none
}

// What the vessel does when it's given advice: it takes this section off the top of a stack.
fn Situation.lift(edit self, number: Number) {
  expect @all_on_deck().size < @deck_space
  for edit voyage in @claimed {
    stack = voyage.load.stacks.find_where(each => each.first()?.number == number) else continue
    expect voyage.arrives <= @next_needed
    cargo = voyage.load.lift(stack)
    if cargo.is_spare { @spares_on_deck.push(cargo.kind) } else { @deck.push(cargo.kind) }
    return
  }

  panic("section {number} isn't on top of a stack")
}

fn Situation.can_reach(self, kind: Kind) -> Bool {
  here =
    @claimed.filter(voyage => voyage.arrives <= @next_needed).flat_map(voyage => voyage.load.stacks)
  @all_on_deck().has(kind)
    or here.any(
      stack => stack.first_items(@deck_space - @all_on_deck().size).any(cargo => cargo.kind == kind)
    )
}

fn Situation.lay(edit self, kind: Kind) {
  edit pile = if @deck.has(kind) { @deck } else { @spares_on_deck }
  _ = pile.remove(pile.find(kind) else panic("it wasn't lifted"))
  _ = @to_lay.remove(0)
  @next_position += 1
  @next_needed += @pace
}

fn Situation.advised_lifts(self) -> List<Number> {
  (lifts, spare_lifts) = advice(self)
  lifts + spare_lifts
}

fn Situation.expect_stopped_at(self, foretold: Stop?) {
  expect foretold.map(stop => (stop.at, stop.position, stop.kind))
    == @to_lay.first().map(kind => (@next_needed, @next_position, kind))
}

test "with every offer claimed and fresh advice for each section, the work stops as foretold" (
  world: World,
  asks_again: Bool,
) {
  var now = world.situation()
  foretold = make(now, world.sorted_offers())
  now.claimed += foretold.unclaimed
  for voyage in foretold.unclaimed {
    for cargo in voyage.load.cargo() {
      now.port[cargo.kind].retain(number => number != cargo.number)
    }
  }

  while now.to_lay.first() is some(kind) and now.can_reach(kind) {
    // Asking again after any lift gives the rest of the same advice.
    var lifts = now.advised_lifts()
    while not lifts.is_empty() {
      now.lift(lifts.remove(0))
      if asks_again { expect now.advised_lifts() == lifts }
    }

    now.lay(kind)
  }

  now.expect_stopped_at(foretold.first_stop)
}

fn Situation.is_at_sea(self, number: Number) -> Bool {
  @is_on(@claimed.filter(voyage => voyage.arrives > @next_needed).map(each => each.trip), number)
}

test "no advised lift changes an offer's load or the stop" (world: World) {
  var now = world.situation()
  offers = world.sorted_offers()
  before = make(now, offers)
  for number in before.advice.lifts + before.advice.spare_lifts {
    if now.is_at_sea(number) { break }
    now.lift(number)
    after = make(now, offers)
    expect after.unclaimed == before.unclaimed and after.first_stop == before.first_stop
  }
}

test "there's no advice while an offer has the next section, and offers change it in no other way" (
  world: World,
) {
  given = world.situation()
  plan = make(given, world.sorted_offers())
  offered = plan.unclaimed.flat_map(voyage => voyage.load.cargo())
  if offered.any(cargo => cargo.position == given.next_position) {
    expect plan.advice.lifts.is_empty() and plan.advice.spare_lifts.is_empty()
  } else {
    expect (plan.advice.lifts, plan.advice.spare_lifts) == advice(given)
  }
}

// The advice at this time, which expects the overdue boats at any moment.
fn Situation.advice_at(edit self, time: Moment, overdue: [Text]) -> List<Number> {
  for edit voyage in @claimed {
    if overdue.has(voyage.trip) { voyage.arrives = time + 1ms }
  }

  @advised_lifts()
}

fn Situation.is_on(self, trips: [Text], number: Number) -> Bool {
  @claimed.any(
    voyage => trips.has(voyage.trip) and voyage.load.cargo().any(cargo => cargo.number == number)
  )
}

test "advice that counts on boats which never come doesn't bring the stop forward" (
  world: World,
  other: OtherBoat,
  asks_early: [Bool; 12],
) {
  // One more boat is claimed at any turn. It's overdue, and the first that was drawn may be too.
  var now = world.situation()
  turn = min(each(0..=3), now.claimed.size)
  now.claimed.insert(
    turn,
    claimed("other", other.arrives, spell(other.cargo), other.first, base: 60),
  )
  overdue: List<Text> = if each(false, true) { ["other"] } else { ["other", "claimed 0"] }
  foretold = make(now.without(overdue), []).first_stop

  while now.to_lay.first() is some(kind) and now.without(overdue).can_reach(kind) {
    // Ahead of time, the vessel may be told to use an overdue boat, and has to ask again.
    if asks_early[now.next_position - 1] {
      for number in now.advice_at(now.next_needed - 30m, overdue) {
        if now.is_on(overdue, number) { break }
        now.lift(number)
      }
    }

    for number in now.advice_at(now.next_needed, overdue) { now.lift(number) }

    now.lay(kind)
  }

  now.expect_stopped_at(foretold)
}
