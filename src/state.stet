// The stored data, and the rules that every change to it has to pass.
import server/private_rows { Private }
import server/saved_state { Tx }
import server/store
import ./line { Kind, Name, Run, SectionType }
import ./load { Boat }

pub type DeckSpace = Int where 1 <= it <= 1_000
pub type SecondsPerSection = Int where 1 <= it <= 86_400

// One pipeline and the vessel that lays it. `deck_space` counts sections.
pub data Project {
  name: Name,
  types: List<SectionType>,
  line: List<Run>,
  deck_space: DeckSpace,
  seconds_per_section: SecondsPerSection,
  starts: Moment,
}

pub fn Project.kind_named(self, name: Str) -> Kind? {
  Kind.of(try @types.find_where(each => each.name == name))
}

pub type Role = superintendent | vessel | captain(Boat)
pub data CrewMember { name: Text, role: Role }

pub data CrewIndexes { member: store.Index<Text> }

pub CrewIndexes is store.Indexes<(Text, Text), Private<CrewMember>> {
  fn add_keys(edit self, key: (Text, Text), _row: Private<CrewMember>) { @member.add(key.1) }
}

pub type Place = port

pub fn Place.name(self) -> Str { "port" }

pub data Section { kind: Kind, place: Place }

pub data SectionIndexes { place: store.Index<(Text, Text, Int)> }  // project, place and type

pub SectionIndexes is store.Indexes<(Text, Int), Private<Section>> {
  fn add_keys(edit self, key: (Text, Int), row: Private<Section>) {
    section = row.read_for_index(@place)
    @place.add((key.0, section.place.name(), section.kind))
  }
}

// A trip as it was posted. Its load is planned for this time and this size of boat.
pub data Trip { arrives: Moment, boat: Boat }

// A trip lapses if its time passes with nobody having claimed it.
pub type TripStatus = open | lapsed

pub fn Trip.status(self, now: Moment) -> TripStatus {
  if @arrives > now { :open } else { :lapsed }
}

// Every row is private to its project, whose id is the row's owner and the start of its key.
pub type State {
  pub projects: store.Table<Text, Private<Project>> = store.Table(),
  // By project and member's id.
  pub crew: store.Table<(Text, Text), Private<CrewMember>, store.InMemory, CrewIndexes> =
    store.Table(),
  // By project and number.
  pub sections: store.Table<(Text, Int), Private<Section>, store.InMemory, SectionIndexes> =
    store.Table(),
  // By project and trip's id. A trip is removed when it's over.
  pub trips: store.Table<(Text, Text), Private<Trip>> = store.Table(),
  // How many projects each member has created.
  pub created: store.Table<Text, Int> = store.Table(),
}

pub State is store.Tables

pub const database = saved_state.Database<State>.new()

pub State is saved_state.Stored {
  keeps_members = true

  fn rules(before: State, after: State, edit tx: Tx) {
    // A new table won't compile until it's listed here.
    State { projects, crew, sections, trips, created } = after

    tx.guard_rule("a project's line is fixed", projects.all_old_rows(before.projects, _ => false))

    by_superintendent = crew.all_changes(before.crew, ((project, member), _, _) => {
      if not before.projects.has(project) { return member == tx.user_id }
      actor = before.crew.get((project, tx.user_id)) else return false
      member != tx.user_id and actor.read(private_rows.read_as(project))?.role == :superintendent
    })

    tx.guard_rule(
      "only a superintendent changes the crew, and never their own place",
      by_superintendent,
    )

    is_kept = sections.all_changes(before.sections, (_, old_row, _) => old_row is none)
    tx.guard_rule("a section is never lost or replaced", is_kept)

    tx.guard_rule(
      "a project has at most 200,000 sections",
      sections.all_changes(
        before.sections,
        ((project, _), _, _) => sections.count_under(project) <= 200_000,
      ),
      message: "This project has as many sections as it may.",
    )
    tx.guard_rule(
      "a project has at most 40 trips at once",
      trips.all_changes(before.trips, ((project, _), _, _) => trips.count_under(project) <= 40),
      message: "This project's board is full.",
    )
    tx.guard_rule(
      "a member creates at most 20 projects",
      created.all_new_values(before.created, count => count, count => count <= 20),
      message: "You have created as many projects as you may.",
    )
    tx.guard_rule(
      "a project has at most 200 crew",
      crew.all_changes(before.crew, ((project, _), _, _) => crew.count_under(project) <= 200),
      message: "This project's crew is full.",
    )
  }
}
