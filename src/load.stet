// A boat's load, which can't be overweight, over its stack limits or stacked out of order.
import json { Json }
import server/store
import ./line { Kilograms, Kind, Number }

pub type StackCount = Int where 1 <= it <= 40
pub type StackHeight = Int where 1 <= it <= 15

pub data Boat is Json { max_weight_kg: Kilograms, stacks: StackCount, stack_height: StackHeight }

// A section on a boat. `position` is the place in the line that it was loaded for, counting from 1,
// so sections are planned to come off in the order of their positions. A spare shares its position
// with the section that's to be laid there, and comes off after it.
pub data Cargo {
  number: Number,
  kind: Kind,
  weight_kg: Kilograms,
  position: Int,
  is_spare: Bool = false,
}

// Each stack is listed from the top down. `last_position` is the latest that was ever loaded.
pub type Load {
  pub readonly boat: Boat,
  pub readonly stacks: List<List<Cargo>>,
  pub readonly weight_kg: Int,
  pub readonly last_position: Int,
}
  // The boat's limits are kept.
  claim @weight_kg == @stacks.sum(stack => stack.sum(cargo => cargo.weight_kg))
  claim @weight_kg <= @boat.max_weight_kg
  claim @stacks.size == @boat.stacks
  claim every stack in @stacks { stack.size <= @boat.stack_height }
  // No section lies beneath one that's planned to come off later.
  claim every stack in @stacks {
    every below in 0..stack.size {
      every above in 0..below {
        stack[above].position < stack[below].position
          or (stack[above].position == stack[below].position and stack[below].is_spare)
      }
    }
  }
  claim every stack in @stacks {
    every cargo in stack { cargo.position <= @last_position }
  }

pub Load is store.Row
pub Load is Equal

pub spec fn Load.carries(self, cargo: Cargo) -> Bool {
  any stack in @stacks { stack.has(cargo) }
}

// How many of the load's sections have this number.
pub spec fn Load.times_listed(self, number: Int) -> Int {
  claim result >= 0

  @stacks.sum(stack => stack.count(cargo => cargo.number == number))
}

// How many of the load's sections are spares of this type.
pub spec fn Load.spares_of(self, kind: Int) -> Int {
  claim result >= 0

  @stacks.sum(stack => stack.count(cargo => cargo.is_spare and cargo.kind == kind))
}

pub fn Load.new(boat: Boat) -> Load {
  claim result.boat == boat and result.stacks.all(stack => stack.is_empty())
  claim every number: Int { result.times_listed(number) == 0 }

  Load { boat, stacks: List.filled(boat.stacks, List<Cargo>()), weight_kg: 0, last_position: 0 }
}

pub fn Load.cargo(self) -> List<Cargo> {
  claim every cargo: Cargo { result.has(cargo) == @carries(cargo) }
  claim every number: Int {
    result.count(cargo => cargo.number == number) == @times_listed(number)
  }

  @stacks.flat_map(stack => stack)
}

// The type of each of its spares.
pub fn Load.spare_kinds(self) -> List<Kind> {
  claim every kind: Int { result.count(each => each == kind) == @spares_of(kind) }

  @stacks.flat_map(stack => stack.filter(cargo => cargo.is_spare).map(cargo => cargo.kind))
}

pub fn Load.is_empty(self) -> Bool {
  claim if result {
    every number: Int { @times_listed(number) == 0 }
  }

  @stacks.all(stack => stack.is_empty())
}

pub proof fn listed_means_carried(load: Load, number: Int) {
  claim (load.times_listed(number) > 0)
    == any cargo: Cargo { load.carries(cargo) and cargo.number == number }

  if load.stacks.first_where(stack => stack.any(cargo => cargo.number == number)) is some(stack) {
    if stack.first_where(cargo => cargo.number == number) is some(found) {
      prove load.carries(found)
    }
  } else {
    prove every stack in load.stacks { stack.count(cargo => cargo.number == number) == 0 }
  }
}

// Adds a section that's to come off after all the others, and returns false if it doesn't fit. It
// goes beneath the lowest stack, which leaves the least to dig through if the plan changes.
pub fn Load.add(edit self, cargo: Cargo) -> Bool {
  require cargo.position > @last_position or (cargo.position == @last_position and cargo.is_spare)
  claim result
    == (old @weight_kg + cargo.weight_kg <= @boat.max_weight_kg
      and (old @stacks).any(stack => stack.size < @boat.stack_height))
  claim @boat == old @boat
  claim if result {
    any at in 0..@stacks.size {
      @stacks[at] == (old @stacks)[at] + [cargo]
        and every other in 0..@stacks.size { other == at or @stacks[other] == (old @stacks)[other] }
    }
  } else {
    @stacks == old @stacks
  }

  claim every other: Cargo {
    @carries(other) == ((old self).carries(other) or (result and other == cargo))
  }

  claim every number: Int {
    @times_listed(number) - (old self).times_listed(number)
      == if result and number == cargo.number { 1 } else { 0 }
  }

  claim every kind: Int {
    @spares_of(kind) - (old self).spares_of(kind)
      == if result and cargo.is_spare and cargo.kind == kind { 1 } else { 0 }
  }

  lowest = @stacks.find_min_by(stack => stack.size) else panic("a boat has no stacks")
  if @stacks[lowest].size == @boat.stack_height { return false }
  if @weight_kg + cargo.weight_kg > @boat.max_weight_kg { return false }

  @stacks[lowest].push(cargo)
  @weight_kg += cargo.weight_kg
  @last_position = cargo.position
  true
}

// Takes the top section off a stack, which is the only way that a section leaves a load.
pub fn Load.lift(edit self, stack: Size) -> Cargo {
  require stack < @stacks.size and not @stacks[stack].is_empty()
  claim @boat == old @boat
  claim [result] + @stacks[stack] == (old @stacks)[stack]
  claim every other in 0..@stacks.size { other == stack or @stacks[other] == (old @stacks)[other] }
  claim every other: Cargo {
    (old self).carries(other) == (@carries(other) or other == result)
  }

  claim every number: Int {
    (old self).times_listed(number) - @times_listed(number)
      == if number == result.number { 1 } else { 0 }
  }

  cargo = @stacks[stack].remove(0)
  @weight_kg -= cargo.weight_kg
  cargo
}

// Where a section lies in a load. `depth` is how many sections are on top of it.
pub data Slot { stack: Size, depth: Size }

// Finds the section of this type that has the fewest on top of it, and of those the first planned.
// It only looks through the top `reach` layers, at sections loaded for positions up to `due_by`.
// It finds only spares or only the others, as `is_spare` says.
pub fn Load.nearest(self, kind: Kind, is_spare: Bool, reach: Int, due_by: Int) -> Slot? {
  var best: Slot? = none, best_rank = (Int.max_value(), Int.max_value())
  for stack, pile in @stacks {
    for depth, cargo in pile {
      if depth >= reach or cargo.position > due_by { break }
      if cargo.kind != kind or cargo.is_spare != is_spare { continue }
      if (Int(depth), cargo.position) < best_rank {
        best = Slot { stack, depth }
        best_rank = (depth, cargo.position)
      }

      break
    }
  }

  best
}
