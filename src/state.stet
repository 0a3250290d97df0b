// The stored data. state_rules.stet has the rules that every change to it has to pass.
part state_rules, state_terms

import server/private_rows { Private, Reader }
import server/saved_state { Tx }
import server/store
import ./access { Founder }
import ./line { Kind, Name, Number, Run, SectionType, SpareCounts }
import ./load { Boat, Cargo, Load }

pub type DeckSpace = Int where 1 <= it <= 1_000
pub type SecondsPerSection = Int where 1 <= it <= 86_400

// One pipeline and the vessel that lays it. `deck_space` counts sections.
pub data Project {
  name: Name,
  types: List<SectionType>,
  line: List<Run>,
  deck_space: DeckSpace,
  seconds_per_section: SecondsPerSection,
  starts: Moment,
}

pub fn Project.kind_named(self, name: Str) -> Kind? {
  Kind.of(try @types.find_where(each => each.name == name))
}

pub type Role = superintendent | vessel | captain(Boat)
pub data CrewMember { name: Text, role: Role }

pub data CrewIndexes { member: store.Index<Text> }

pub CrewIndexes is store.Indexes<(Text, Text), Private<CrewMember>> {
  fn add_keys(edit self, key: (Text, Text), _row: Private<CrewMember>) { @member.add(key.1) }
}

pub type Place = port | boat(trip: Text) | deck | laid(position: Int) | rejected

// A place without its trip or position, which is how sections are counted and shown.
pub type Area = port | boat | deck | laid | rejected

pub fn Place.area(self) -> Area {
  match self {
    :port => :port
    :boat(_) => :boat
    :deck => :deck
    :laid(_) => :laid
    :rejected => :rejected
  }
}

pub type SectionKey = (Text, Int)  // project and number
pub data Section { kind: Kind, place: Place, is_spare: Bool = false }

// A key can't hold a variant, so these have an area's name. The methods of State take the Area.
pub data SectionIndexes {
  place: store.Index<(Text, Text, Int)>,  // project, area and type
  trip: store.Index<(Text, Text)>,        // project and trip
  spare: store.Index<(Text, Text, Int)>,  // as `place`, but of the spares alone
}

pub SectionIndexes is store.Indexes<SectionKey, Private<Section>> {
  fn add_keys(edit self, key: SectionKey, row: Private<Section>) {
    section = row.read_for_index(@place)
    @place.add((key.0, section.place.area().name, section.kind))
    if section.place is :boat(trip) { @trip.add((key.0, trip)) }
    if section.is_spare { @spare.add((key.0, section.place.area().name, section.kind)) }
  }
}

// What a captain has taken on by claiming a trip. `captain` is a member's id, and `turn` sorts
// sailings in the order that they were claimed.
pub data Sailing {
  captain: Text,
  turn: Text,
  arrives: Moment,
  load: Load,
  is_alongside: Bool = false,
}

// Until a trip is claimed, its load is planned for the time and the size of boat that were posted.
pub data Trip { posted_for: Moment, boat: Boat, sailing: Sailing? = none }

pub fn Trip.arrives(self) -> Moment { @sailing?.arrives else @posted_for }

// When its time passes, a trip that nobody has claimed lapses, and a claimed one is overdue.
pub type TripStatus = open | lapsed | claimed | overdue | alongside

pub fn Trip.status(self, now: Moment) -> TripStatus {
  sailing = @sailing else return if @posted_for > now { :open } else { :lapsed }
  if sailing.is_alongside {
    :alongside
  } else if sailing.arrives > now {
    :claimed
  } else {
    :overdue
  }
}

pub data TripIndexes { captain: store.Index<(Text, Text)> }  // project and member's id

pub TripIndexes is store.Indexes<(Text, Text), Private<Trip>> {
  fn add_keys(edit self, key: (Text, Text), row: Private<Trip>) {
    // A boat with two loads could be over its limits, though each load was within them.
    if row.read_for_index(@captain).sailing is some(sailing) {
      @captain.add_unique((key.0, sailing.captain))
    }
  }
}

pub data Progress { laid: Size, last_laid_at: Moment }

// The need that a rejected section leaves. The next section of its type to be laid meets it.
pub data Replacement { kind: Kind, rejected_at: Moment, replaced_by: Int? = none }

pub data ReplacementIndexes { open: store.Index<(Text, Int, Moment)> }  // project, type and age

pub ReplacementIndexes is store.Indexes<SectionKey, Private<Replacement>> {
  fn add_keys(edit self, key: SectionKey, row: Private<Replacement>) {
    need = row.read_for_index(@open)
    if need.replaced_by is none { @open.add((key.0, need.kind, need.rejected_at)) }
  }
}

// Every row is private to its project, whose id is the row's owner and the start of its key.
pub type State {
  pub readonly projects: store.Table<Text, Private<Project>> = store.Table(),
  // By project and member's id.
  pub crew: store.Table<(Text, Text), Private<CrewMember>, store.InMemory, CrewIndexes> =
    store.Table(),
  pub sections: store.Table<SectionKey, Private<Section>, store.InMemory, SectionIndexes> =
    store.Table(),
  // By project and trip's id. A trip is removed when it's over.
  pub trips: store.Table<(Text, Text), Private<Trip>, store.InMemory, TripIndexes> = store.Table(),
  // A project has a row here once its first section is laid.
  pub progress: store.Table<Text, Private<Progress>> = store.Table(),
  // By project and the rejected section's number, so a section can't have two.
  pub replacements: store.Table<SectionKey, Private<Replacement>, store.InMemory, ReplacementIndexes> =
    store.Table(),
  // A project has a row here once its spares have been set.
  pub spare_counts: store.Table<Text, Private<SpareCounts>> = store.Table(),
  // How many projects each member has created.
  pub created: store.Table<Text, Int> = store.Table(),
}

pub State is store.Tables

pub const database = saved_state.Database<State>.new()

// This is the only way to add a project, so none is created without the key.
pub fn State.add_project(edit self, _founder: Founder, id: Str, project: Project) {
  @projects.insert(id, Private(id, project))
}

// `State.rules` says what may differ.
pub fn State.replace_project(edit self, id: Str, project: Project) {
  proved require @projects.row(id) is not none

  @projects.put(id, Private(id, project))
}

// The id of the trip that a member has claimed, whether their boat is at sea or alongside.
pub fn State.trip_claimed_by(self, project: Str, member: Str) -> Text? {
  claim every trip: Text {
    if @sailing_at(project, trip)?.captain == member { result == trip }
  }

  @trips.find(it => it.captain, (project, member)).map((((_, trip), _)) => trip)
}

// Counts the sections of every type.
pub fn State.count_in(self, project: Str, area: Area) -> Int {
  claim result == range_list(0, line.max_types).sum(kind => @count_of(project, area, kind))

  var count = 0
  for kind in 0..line.max_types {
    invariant count == range_list(0, kind).sum(each => @count_of(project, area, each))

    count += @count_type_in(project, area, kind)
  }

  count
}

pub fn State.count_type_in(self, project: Str, area: Area, kind: Kind) -> Int {
  @sections.count_by(it => it.place, (project, area.name, kind))
}

pub fn State.count_spares_in(self, project: Str, area: Area, kind: Kind) -> Int {
  @sections.count_by(it => it.spare, (project, area.name, kind))
}

pub fn State.rows_in(self, project: Str, area: Area) -> List<Private<Section>> {
  @sections.all_by(it => it.place).under((project, area.name)).values()
}

// Lowest first. So is `spare_numbers_in`.
pub fn State.numbers_in(self, project: Str, area: Area, kind: Kind) -> List<Number> {
  claim every number in result {
    @section_at(project, number) is some(found)
      and found.kind == kind
      and found.place.area() == area
  }

  claim every later in 0..result.size {
    every i in 0..later { result[i] < result[later] }
  }

  rows = @sections.all_with_key(it => it.place, (project, area.name, kind))
  rows.keys().map(((_, number)) => Number(number))
}

pub fn State.spare_numbers_in(self, project: Str, area: Area, kind: Kind) -> List<Number> {
  rows = @sections.all_with_key(it => it.spare, (project, area.name, kind))
  rows.keys().map(((_, number)) => Number(number))
}

// The key of the need that has waited longest for a section of this type.
pub fn State.oldest_open_need(self, project: Str, kind: Kind) -> SectionKey? {
  claim if result is some(oldest) { oldest.0 == project and @has_open_need(oldest, kind) }
  claim every key: SectionKey {
    if key.0 == project and @has_open_need(key, kind) { result is not none }
  }

  @replacements.all_by(it => it.open).under((project, kind)).limit(1).keys().first()
}

pub fn State.project(self, reader: Reader) -> Project {
  stored = @projects.get(reader.owner) else panic("a row belongs to no project")
  stored.read(reader) else panic("a project is stored under another's key")
}

pub fn State.progress_of(self, reader: Reader) -> Progress? {
  (try @progress.get(reader.owner)).read(reader)
}

pub fn State.laid(self, reader: Reader) -> Size { @progress_of(reader)?.laid else 0 }

pub fn State.spares_wanted(self, reader: Reader) -> SpareCounts {
  @spare_counts.get(reader.owner)?.read(reader) else line.no_spares(@project(reader).types.size)
}
