// The routes of the job board, where the superintendent posts trips.
import error
import json { Json }
import server/http { Created, Request, Response, SignedIn }
import server/private_rows { Private }
import server/verbs { Verbs }
import ./access
import ./load { Boat, Cargo, Load }
import ./outlook
import ./plan
import ./projects
import ./state { database, Project, Trip, TripStatus }

pub fn add_routes(edit router: http.Router<Text>) {
  router.with(http.Options { cpu: 2s }, group => {
    group.read("GET /projects/:project/trips", list)
    group.read("GET /projects/:project/trips/:trip", show)
  })

  router.write("POST /projects/:project/trips", post)
  router.write("DELETE /projects/:project/trips/:trip", cancel)
}

data CargoView { number: Int, kind: Text, position: Int }
CargoView is Json { kind as "type" }

// Each stack is listed from the top down.
data TripView is Json {
  id: Text,
  status: TripStatus,
  arrives: Moment,
  boat: Boat,
  weight_kg: Int,
  stacks: List<List<CargoView>>,
}

fn view(project: Project, id: Str, trip: Trip, carried: Load, now: Moment) -> TripView {
  TripView {
    id,
    status: trip.status(now),
    arrives: trip.arrives,
    boat: carried.boat,
    weight_kg: carried.weight_kg,
    stacks: carried.stacks.map(stack => stack.map(cargo => cargo_view(project, cargo))),
  }
}

fn cargo_view(project: Project, cargo: Cargo) -> CargoView {
  CargoView { number: cargo.number, kind: project.types[cargo.kind].name, position: cargo.position }
}

data Board is Json { trips: List<TripView> }

fn list(caller: SignedIn<Text>, request: Request, project: Str) -> Board {
  now = Clock.now()
  database.read(request, state => {
    ahead = outlook.of(state, access.viewer_for(state, caller.id, project, :see_board), now)
    planned = plan.make(ahead.situation, ahead.offers).unclaimed
    trips = ahead.trips.map(((id, trip)) => {
      carried = planned.first_where(voyage => voyage.trip == id)?.load else Load(trip.boat)
      view(ahead.project, id, trip, carried, now)
    })

    Board { trips }
  })
}

// An unclaimed load depends on every other trip, so showing one takes the whole board.
fn show(caller: SignedIn<Text>, request: Request, project: Str, trip: Str) -> TripView {
  error.found(list(caller, request, project).trips.first_where(each => each.id == trip))
}

fn check_arrival(arrives: Moment, now: Moment) {
  error.check(arrives > now, "an arrival time has to be in the future", code: "in_the_past")
  projects.check_not_far_off(arrives, now)
}

data NewTrip is Json { arrives: Moment, boat: Boat }
data TripId is Json { id: Text }

fn post(caller: SignedIn<Text>, request: Request, project: Str, new: NewTrip) -> Response {
  database.write(request, caller, (state, tx) => {
    _ = access.viewer_for(state, tx.user_id, project, :manage)
    check_arrival(new.arrives, tx.now)
    id = tx.new_id()
    state.trips.insert((project, id), Private(project, Trip {
      arrives: new.arrives,
      boat: new.boat,
    }))

    Created(TripId { id }).respond()
  })
}

fn cancel(caller: SignedIn<Text>, request: Request, project: Str, trip: Str) -> Response {
  database.write(request, caller, (state, tx) => {
    _ = access.viewer_for(state, tx.user_id, project, :manage).trip(state, trip)
    state.trips.remove((project, trip))
    http.empty(204)
  })
}
