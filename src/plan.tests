// In these tests a line is written as letters. Type a weighs 10 kg and b 15 kg, and their sections
// in port are numbered from 100 and 200. One is laid each hour from hour 10.

fn hour(n: Int) -> Moment { Moment.epoch() + 1h * n }

fn kinds(letters: Str) -> List<Kind> { letters.bytes.map(letter => Kind(Int(letter) - 97)) }

fn situation(
  letters: Str,
  a: Size = 9,
  b: Size = 9,
  deck: Str = "",
  deck_space: Int = 2,
  claimed: List<Voyage> = [],
) -> Situation {
  Situation {
    weights: [10, 15],
    port: [List.filled_by(a, i => Number(100 + i)), List.filled_by(b, i => Number(200 + i))],
    deck: kinds(deck),
    deck_space,
    to_lay: kinds(letters),
    next_position: 1,
    next_needed: hour(10),
    pace: 1h,
    claimed,
  }
}

fn offer(
  trip: Str,
  arrives: Int,
  height: load.StackHeight = 3,
  max_weight_kg: Kilograms = 100,
) -> Offer {
  Offer {
    trip,
    arrives: hour(arrives),
    boat: Boat { max_weight_kg, stacks: 1, stack_height: height },
  }
}

// A claimed boat with one stack. Its sections' numbers are their positions, from `first` on.
fn claimed(trip: Str, arrives: Int, letters: Str, first: Int = 1) -> Voyage {
  var stacked = Load(Boat { max_weight_kg: 1_000, stacks: 1, stack_height: 15 })
  for i, kind in kinds(letters) {
    expect stacked.add(Cargo { number: first + i, kind, weight_kg: 10, position: first + i })
  }

  Voyage { trip, arrives: hour(arrives), load: stacked }
}

fn numbers(plan: Plan) -> List<List<Int>> {
  plan.unclaimed.map(voyage => voyage.load.stacks[0].map(cargo => Int(cargo.number)))
}

test "trips carry the line in order, less what is on deck" {
  plan = make(situation("aabaab", deck: "a"), [offer("x", 9), offer("y", 9), offer("z", 9)])
  expect numbers(plan) == [[100, 200, 101], [102, 201], []]
  expect plan.first_stop is none
}

test "a boat that arrives just as it's needed is in time, and an hour later it stops the work" {
  expect make(situation("aaab"), [offer("x", 10), offer("y", 13)]).first_stop is none

  plan = make(situation("aaab"), [offer("x", 10), offer("y", 14)])
  expect numbers(plan) == [[100, 101, 102], [200]]
  expect plan.first_stop
    == Stop { at: hour(13), position: 4, kind: 1, cause: :late_boat("y", hour(14)) }
}

test "a section that's too heavy for one boat goes on the next" {
  plan = make(situation("aba"), [offer("x", 9, max_weight_kg: 20), offer("y", 9)])
  expect numbers(plan) == [[100, 101], [200]]
}

test "an unclaimed trip follows on from a claimed one, and stands in for it when it's late" {
  on_time = make(situation("abbaa", claimed: [claimed("x", 9, "ab")]), [offer("y", 10)])
  expect numbers(on_time) == [[200, 100, 101]] and on_time.first_stop is none

  late = make(situation("abbaa", claimed: [claimed("x", 12, "ab")]), [offer("y", 10)])
  expect numbers(late) == [[100, 200, 101]] and late.first_stop is none
}

test "an earlier trip keeps its positions when a later one is claimed first" {
  plan = make(situation("abab", claimed: [claimed("y", 9, "ab", first: 3)]), [offer("x", 9)])
  expect numbers(plan) == [[100, 200]]
}

test "the vessel digs for a section only as deep as its deck allows" {
  boats = [claimed("x", 9, "bba")]
  roomy = make(situation("abb", deck_space: 3, claimed: boats), [])
  expect roomy.first_stop is none and roomy.next_lifts == [1, 2, 3]

  expect make(situation("abb", claimed: boats), []).first_stop?.cause == :buried
  expect numbers(make(situation("abb", claimed: boats), [offer("y", 9)])) == [[100]]
}

test "a stop that no boat ends has its cause, and nothing beyond it is loaded" {
  no_stock = make(situation("aba", b: 0), [offer("x", 9)])
  expect no_stock.first_stop == Stop { at: hour(11), position: 2, kind: 1, cause: :no_stock }
  expect numbers(no_stock) == [[100]]

  expect make(situation("aaaa"), [offer("x", 9)]).first_stop?.cause == :no_trip
  expect make(situation("abb", deck: "bb"), [offer("x", 9)]).first_stop?.cause == :deck_full
}

test "a finished line needs nothing" {
  plan = make(situation(""), [offer("x", 9)])
  expect plan.first_stop is none and numbers(plan) == [[]]
}
