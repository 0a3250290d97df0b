// The routes by which a superintendent contracts captains, and names the rest of the crew.
import error
import json { Json }
import server/http { Request, Response, SignedIn }
import server/members { Member }
import server/private_rows { Private }
import server/saved_state { Tx }
import server/verbs { Verbs }
import ./access
import ./load { Boat }
import ./sailings
import ./state { database, CrewMember, Role, State }

pub fn add_routes(edit router: http.Router<Text>) {
  router.read("GET /projects/:project/crew", list)
  router.write("PUT /projects/:project/crew/:name", appoint)
  router.write("DELETE /projects/:project/crew/:name", dismiss)
}

type RoleName = superintendent | vessel | captain
data Appointment is Json { role: RoleName, boat: Boat? }

fn Appointment.to_role(self) -> Role {
  match (@role, @boat) {
    (:superintendent, none) => :superintendent
    (:vessel, none) => :vessel
    (:captain, some(boat)) => :captain(boat)
    else => fail error.bad_request("a captain needs a boat, and nobody else has one", code: "boat")
  }
}

data CrewView is Json { name: Text, role: RoleName, boat: Boat? = none }
data CrewList is Json { crew: List<CrewView> }

fn view(member: CrewMember) -> CrewView {
  match member.role {
    :superintendent => CrewView { name: member.name, role: :superintendent }
    :vessel => CrewView { name: member.name, role: :vessel }
    :captain(boat) => CrewView { name: member.name, role: :captain, boat }
  }
}

fn list(caller: SignedIn<Text>, request: Request, project: Str) -> CrewList {
  claim if succeeds { access.admitted_as_superintendent(project) }

  database.read(request, state => {
    viewer = access.viewer_for(state, caller, project, :manage)
    CrewList { crew: state.crew.all().under(project).values().map(row => view(viewer.read(row))) }
  })
}

// A load was built for its captain's boat, so the contract stands until that trip is over.
fn has_trip() -> error.Error {
  error.conflict("that captain has a claimed trip", code: "has_trip")
}

// An older account may be named by an address that isn't its own, so it's found only if it's in the
// crew already, as the project's founder.
fn account_named(state: State, tx: Tx, project: Str, name: Str) -> Member {
  account = error.found(tx.members.any_by_name(name))
  if account.unconfirmed and not state.crew.has((project, account.id)) { fail error.not_found() }
  account
}

fn appoint(
  caller: SignedIn<Text>,
  request: Request,
  project: Str,
  name: Str,
  appointment: Appointment,
) -> Response {
  claim if succeeds { access.admitted_as_superintendent(project) }

  access.check_may_see_reply(caller, project, :manage)
  database.write(request, caller, (state, tx) => {
    viewer = access.writer_for(state, tx, project, :manage)
    account = account_named(state, tx, project, name)
    viewer.check_is_not(account.id)
    if state.trip_claimed_by(project, account.id) is not none { fail has_trip() }
    member = CrewMember { name: account.name, role: appointment.to_role() }
    state.crew.put((project, account.id), Private(project, member))
    http.json_of(200, view(member))
  })
}

// Only `release=true` counts. Any other value is ignored, like the rest of the query.
data Dismissal is http.Query { release: List<Text> = [] }

fn dismiss(
  caller: SignedIn<Text>,
  request: Request,
  project: Str,
  name: Str,
  dismissal: Dismissal,
) -> Response {
  database.write(request, caller, (state, tx) => {
    viewer = access.writer_for(state, tx, project, :manage)
    account = account_named(state, tx, project, name)
    viewer.check_is_not(account.id)
    if state.trip_claimed_by(project, account.id) is some(trip) {
      if not dismissal.release.has("true") { fail has_trip() }
      sailings.release(edit state, viewer, trip)
    }

    _ = viewer.crew_member(state, account.id)
    state.crew.remove((project, account.id))
    http.empty(204)
  })
}
