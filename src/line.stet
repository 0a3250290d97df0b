// The pipeline: its types of section, and the fixed order in which they're laid.

pub const max_types = 50
pub const max_sections = 100_000

// A type of section, as an index into its project's list of types.
pub type Kind = Int where 0 <= it < max_types

pub type Name = Text where 1 <= it.size <= 100
pub type Kilograms = Int where 1 <= it <= 1_000_000_000
pub data SectionType { name: Name, weight_kg: Kilograms }

// The number that's painted on a section. It's small enough for any JSON reader to keep exact.
pub type Number = Int where 0 <= it <= 999_999_999_999_999

// How many spares of a type to keep on deck.
pub type SpareCount = Int where it >= 0

// How many spares of each of a project's types its superintendent wants on deck.
pub data SpareCounts { by_kind: List<SpareCount> }

pub fn no_spares(type_count: Size) -> SpareCounts {
  SpareCounts { by_kind: List.filled(type_count, SpareCount(0)) }
}

// Whether a deck that had them all would still have room for the section that's to be laid.
pub fn SpareCounts.leave_room_on(self, deck_space: Int) -> Bool {
  claim result == (@by_kind.sum() < deck_space)

  @by_kind.sum(count => i128(count)) < deck_space
}

// A stretch of the line that is all of one type.
pub type RunLength = Int where 1 <= it <= max_sections
pub data Run { kind: Kind, count: RunLength }

pub fn length(runs: [Run]) -> Int { runs.sum(run => Int(run.count)) }

// The line with one item for each section.
pub spec fn spelled_out(runs: [Run]) -> [Kind] {
  runs.flat_map(run => range_list(0, run.count).map(_ => run.kind))
}

// The type that the line takes at a position, counting from 1. It's none beyond the line's end.
pub fn kind_at(runs: [Run], position: Int) -> Kind? {
  require position >= 1
  claim result == spelled_out(runs).get(position - 1)

  var left = position
  for done, run in runs {
    invariant left >= 1 and left == position - spelled_out(runs[..done]).size

    if left <= run.count { return run.kind }
    left -= run.count
  }

  none
}

// The type of each section that is still to be laid, in order.
pub fn remaining(runs: [Run], laid: Size) -> List<Kind> {
  claim laid <= spelled_out(runs).size and result == spelled_out(runs)[laid..]

  var kinds = List<Kind>()
  for run in runs { kinds.grow_by(run.count, run.kind) }

  copy kinds[laid..]
}
