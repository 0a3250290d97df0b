// What a boat can carry.
import json { Json }
import ./line { Kilograms }

pub type StackCount = Int where 1 <= it <= 40
pub type StackHeight = Int where 1 <= it <= 15

pub data Boat is Json { max_weight_kg: Kilograms, stacks: StackCount, stack_height: StackHeight }
