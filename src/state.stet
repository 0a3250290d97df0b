// The stored data, and the rules that every change to it has to pass.
import server/private_rows { Private }
import server/saved_state { Tx }
import server/store
import ./line { Kind, Name, Run, SectionType }

pub type DeckSpace = Int where 1 <= it <= 1_000
pub type SecondsPerSection = Int where 1 <= it <= 86_400

// One pipeline and the vessel that lays it. `deck_space` counts sections.
pub data Project {
  name: Name,
  types: List<SectionType>,
  line: List<Run>,
  deck_space: DeckSpace,
  seconds_per_section: SecondsPerSection,
  starts: Moment,
}

pub fn Project.kind_named(self, name: Str) -> Kind? {
  Kind.of(try @types.find_where(each => each.name == name))
}

// Every row is private to its project, whose id is the row's owner and the start of its key.
pub type State { pub projects: store.Table<Text, Private<Project>> = store.Table() }
pub State is store.Tables

pub const database = saved_state.Database<State>.new()

pub State is saved_state.Stored {
  keeps_members = true

  fn rules(before: State, after: State, edit tx: Tx) {
    // A new table won't compile until it's listed here.
    State { projects } = after

    tx.guard_rule("a project's line is fixed", projects.all_old_rows(before.projects, _ => false))
  }
}
