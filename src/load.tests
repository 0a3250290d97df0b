fn cargo(position: Number, weight_kg: Kilograms = 10) -> Cargo {
  Cargo { number: position, kind: 0, weight_kg, position }
}

fn positions(load: Load) -> List<List<Int>> {
  load.stacks.map(stack => stack.map(each => each.position))
}

test "sections are spread over the stacks, with the first needed on top" {
  var load = Load(Boat { max_weight_kg: 100, stacks: 2, stack_height: 2 })
  for position in 1..=4 { expect load.add(cargo(position)) }

  expect not load.add(cargo(5))
  expect positions(load) == [[1, 3], [2, 4]]
  expect load.lift(1).position == 2
  expect positions(load) == [[1, 3], [4]] and load.weight_kg == 30 and load.cargo().size == 3
}

test "a boat is loaded up to its weight exactly, and no further" {
  var load = Load(Boat { max_weight_kg: 25, stacks: 3, stack_height: 3 })
  expect not load.add(cargo(1, weight_kg: 26)) and load.is_empty()
  expect load.add(cargo(2, weight_kg: 15))
  expect not load.add(cargo(3, weight_kg: 11))
  expect load.add(cargo(4, weight_kg: 10))
  expect not load.add(cargo(5, weight_kg: 1))
}

test "a spare shares its position, and lies beneath that position's own section" {
  var load = Load(Boat { max_weight_kg: 100, stacks: 1, stack_height: 4 })
  expect load.add(cargo(1)) and load.add(Cargo { ..cargo(1), number: 9, is_spare: true })
  expect load.add(cargo(2))
  expect load.stacks[0].map(each => each.number) == [1, 9, 2]
  expect load.nearest(0, is_spare: true, reach: 3, due_by: 1) == Slot { stack: 0, depth: 1 }

  _ = load.lift(0)
  expect load.nearest(0, is_spare: false, reach: 3, due_by: 2) == Slot { stack: 0, depth: 1 }
}
