// Who may do what. Handlers look inside rows only through a Viewer, and don't test roles
// themselves.
import error
import settings
import server/http { Request, SignedIn }
import server/private_rows { Private, Reader }
import server/saved_state { Tx }
import server/verbs
import ./founder_key { FounderKey }
import ./line { SpareCounts }
import ./load { Boat }
import ./state { database, CrewMember, Place, Project, Role, Sailing, Section, State, Trip }

pub type Action = see_board | see_pipe | manage | sail | change_sailing | handle_pipe

table may(role: Role, action: Action) -> Bool {
  _               | :see_board                              => true
  :superintendent | :see_pipe or :manage or :change_sailing => true
  :vessel         | :see_pipe or :handle_pipe               => true
  :captain(_)     | :sail or :change_sailing                => true
  _               | _                                       => false
}

// A signed-in caller who has sent the key for creating projects.
pub check Founder { pub caller: SignedIn<Text> }

data Sent { request: Request }

// This runs before a request's body is read, and for a repeat too.
pub Founder is verbs.Caller<Text> {
  checks = ["founder key"]
  fn admit(take by: SignedIn<Text>, given: Sent, edit _tx: verbs.NoDatabase) -> Founder {
    // A header that's sent twice can't be read, and is as wrong as any other.
    sent = given.request.header_bytes("founder-key") catch _ { none }
    if not (sent is some(key) and settings.Given<FounderKey>.get().matches(key)) {
      fail error.forbidden("creating a project takes the right Founder-Key", code: "not_allowed")
    }

    Founder { caller: by }
  }
}

// A member of a project's crew, whose role allows what they asked to do.
pub check Viewer { reader: Reader, member: Text, role: Role }

// Whether this is that member of that project's crew, in the role that's stored for them.
pub spec fn Viewer.stands_for(self, state: State, member: Text, project: Text) -> Bool {
  @member == member and @reader.owner == project and state.role_at(project, member) == @role
}

// Only the server library makes a SignedIn or a Tx, so a route can't name anyone but its caller.
pub fn viewer_for(state: State, caller: SignedIn<Text>, project: Str, action: Action) -> Viewer {
  claim if succeeds {
    result.stands_for(state, caller.id, project) and may(result.role, action)
  }

  admit(state, caller.id, project, action)
}

pub fn writer_for(state: State, tx: Tx, project: Str, action: Action) -> Viewer {
  claim if succeeds {
    result.stands_for(state, tx.user_id, project) and may(result.role, action)
  }

  admit(state, tx.user_id, project, action)
}

// A repeat under an idempotency key gets the first reply without reaching `writer_for`. So a write
// whose reply shows something of the project calls this first.
pub fn check_may_see_reply(caller: SignedIn<Text>, project: Str, action: Action) {
  _ = viewer_for(database.state(), caller, project, action)
}

fn admit(state: State, member: Str, project: Str, action: Action) -> Viewer {
  claim if succeeds {
    state.projects.row(project) is not none
      and result.stands_for(state, member, project)
      and may(result.role, action)
  }

  // Someone who isn't in the crew gets 404, as if the project didn't exist.
  claim if state.crew.row((project, member)) is none { fails error.Error { status: 404, .. } }
  claim if state.crew.row((project, member))?.owner == project
      and state.role_at(project, member) is some(role)
      and may(role, action) {
    succeeds
  }

  reader = private_rows.read_as(project)
  stored = error.found(state.crew.get((project, member)))
  role = error.found(stored.read(reader)).role
  if not state.projects.has(project) { panic("a crew belongs to no project") }
  if not may(role, action) {
    fail error.forbidden("that isn't your job", code: "not_allowed")
  }

  Viewer { reader, member, role }
}

// Whether this project has let the caller in, and as what. A route that shows something of it
// claims one of these, as `State.rules` says who may make each change.
pub spec fn admitted_as_superintendent(project: Text) -> Bool {
  any viewer_for(_, _, asked, _) returned viewer {
    asked == project and viewer.role is :superintendent
  }
}

pub spec fn admitted_as_superintendent_or_vessel(project: Text) -> Bool {
  any viewer_for(_, _, asked, _) returned viewer {
    asked == project and viewer.role is :superintendent | :vessel
  }
}

pub spec fn admitted_as_captain(project: Text) -> Bool {
  any viewer_for(_, _, asked, _) returned viewer { asked == project and viewer.role is :captain(_) }
}

pub spec fn admitted_as_crew(project: Text) -> Bool {
  any viewer_for(_, _, asked, _) returned _ { asked == project }
}

// The id of the viewer's project, which begins the key of each of its rows.
pub fn Viewer.project_id(self) -> Str { @reader.owner }

pub fn Viewer.read<T: Copy + Owned>(self, stored: Private<T>) -> T {
  stored.read(@reader) else panic("a row is stored under another project's key")
}

pub fn Viewer.project(self, state: State) -> Project { state.project(@reader) }

pub fn Viewer.laid(self, state: State) -> Size { state.laid(@reader) }

pub fn Viewer.last_laid_at(self, state: State) -> Moment? {
  state.progress_of(@reader)?.last_laid_at
}

pub fn Viewer.spares_wanted(self, state: State) -> SpareCounts { state.spares_wanted(@reader) }

pub fn Viewer.section(self, state: State, number: Int) -> Section {
  @read(error.found(state.sections.get((@project_id(), number))))
}

pub fn Viewer.trip(self, state: State, id: Str) -> Trip {
  claim if succeeds { state.sailing_at(@project_id(), id) == result.sailing }

  @read(error.found(state.trips.get((@project_id(), id))))
}

// Each trip with its id, in the order that they were posted.
pub fn Viewer.trips(self, state: State) -> List<(Text, Trip)> {
  state.trips.all().under(@project_id()).to_list().map((((_, id), row)) => (id, @read(row)))
}

pub fn Viewer.boat(self) -> Boat {
  :captain(boat) = @role else panic("only a captain may sail")
  boat
}

// A captain may change only their own sailing, and a superintendent may change anyone's.
pub fn Viewer.check_commands(self, sailing: Sailing) {
  if @role is not :superintendent and sailing.captain != @member {
    fail error.forbidden("that's another captain's trip", code: "not_allowed")
  }
}

// Whether the viewer may take back the vessel's report that a boat is alongside.
pub fn Viewer.may_put_back_at_sea(self) -> Bool { @role is :superintendent }

pub fn Viewer.crew_member(self, state: State, member: Str) -> CrewMember {
  @read(error.found(state.crew.get((@project_id(), member))))
}

// Nobody changes their own place, so a project always has a superintendent.
pub fn Viewer.check_is_not(self, member: Str) {
  if member == @member {
    fail error.conflict("you can't change your own place", code: "own_place")
  }
}

// The section is no longer a spare, unless the caller says that it is.
pub fn Viewer.move_section(
  self,
  edit state: State,
  number: Int,
  place: Place,
  is_spare: Bool = false,
) {
  claim if succeeds { state.has_moved(old state, (@project_id(), number), place) }
  claim state.sections.differs_only_at((old state).sections, (@project_id(), number))

  section = Section { ..@section(state, number), place, is_spare }
  state.sections.put((@project_id(), number), Private(@project_id(), section))
}

pub fn Viewer.add_trip(self, edit state: State, id: Str, trip: Trip) {
  state.trips.insert((@project_id(), id), Private(@project_id(), trip))
}

pub fn Viewer.save_trip(self, edit state: State, id: Str, trip: Trip) {
  claim state.sailing_at(@project_id(), id) == trip.sailing
  claim state.trips.row((@project_id(), id))?.owner == @project_id()
  claim state.trips.differs_only_at((old state).trips, (@project_id(), id))

  state.trips.put((@project_id(), id), Private(@project_id(), trip))
}
