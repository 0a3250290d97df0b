// The routes of the job board, where the superintendent posts trips and captains claim them.
import error
import json { Json }
import server/http { Created, Request, Response, SignedIn }
import server/verbs { Verbs }
import ./access { Viewer }
import ./checks { check_at_sea, check_not_far_off, sailing_of }
import ./load { Boat, Cargo, Load }
import ./outlook
import ./plan { Offer }
import ./sailings
import ./state { database, Project, Sailing, State, Trip, TripStatus }

pub fn add_routes(edit router: http.Router<Text>) {
  router.with(http.Options { cpu: 2s }, group => {
    group.read("GET /projects/:project/trips", list)
    group.read("GET /projects/:project/trips/:trip", show)
    group.write("POST /projects/:project/trips/:trip/claim", claim_trip)
  })

  router.write("POST /projects/:project/trips", post)
  router.write("DELETE /projects/:project/trips/:trip", cancel)
  router.write("POST /projects/:project/trips/:trip/delay", delay)
  router.write("POST /projects/:project/trips/:trip/release", release)
}

// `spare` is true or left out.
data CargoView { number: Int, kind: Text, position: Int, spare: Bool? }
CargoView is Json { kind as "type" }

// Each stack is listed from the top down.
data TripView is Json {
  id: Text,
  status: TripStatus,
  captain: Text?,
  arrives: Moment,
  boat: Boat,
  weight_kg: Int,
  stacks: List<List<CargoView>>,
}

// Whether a trip is shown with this load's boat and weight, and with its sections where they lie.
spec fn TripView.shows(self, load: Load) -> Bool {
  @boat == load.boat
    and @weight_kg == load.weight_kg
    and @stacks.size == load.stacks.size
    and every i, stack in @stacks {
      stack.size == load.stacks[i].size and every depth, cargo in stack {
        cargo.number == load.stacks[i][depth].number
          and cargo.position == load.stacks[i][depth].position
          and (cargo.spare == true) == load.stacks[i][depth].is_spare
      }
    }
}

spec fn TripView.offers(self, number: Int) -> Bool {
  @captain is none and any stack in @stacks {
    any cargo in stack { cargo.number == number }
  }
}

// `planned` is the load to show if the trip hasn't been claimed.
fn view(
  state: State,
  viewer: Viewer,
  project: Project,
  id: Str,
  trip: Trip,
  planned: Load?,
  now: Moment,
) -> TripView {
  claim if succeeds {
    result.id == id and (result.captain is none) == (trip.sailing is none)
  }

  claim if succeeds {
    result.shows(trip.sailing?.load else planned else Load(trip.boat))
  }

  claim if succeeds {
    every number: Int {
      if result.offers(number) {
        planned is some(offered) and offered.times_listed(number) > 0
      }
    }
  }

  carried = trip.sailing?.load else planned else Load(trip.boat)
  TripView {
    id,
    status: trip.status(now),
    captain: trip.sailing.map(sailing => viewer.crew_member(state, sailing.captain).name),
    arrives: trip.arrives(),
    boat: carried.boat,
    weight_kg: carried.weight_kg,
    stacks: carried.stacks.map(stack => stack.map(cargo => cargo_view(project, cargo))),
  }
}

fn cargo_view(project: Project, cargo: Cargo) -> CargoView {
  CargoView {
    number: cargo.number,
    kind: project.types[cargo.kind].name,
    position: cargo.position,
    spare: if cargo.is_spare { true } else { none },
  }
}

data Board is Json { trips: List<TripView> }

fn list(caller: SignedIn<Text>, request: Request, project: Str) -> Board {
  claim if succeeds { access.admitted_as_crew(project) }

  now = Clock.now()
  database.read(
    request,
    state => board(state, access.viewer_for(state, caller, project, :see_board), now),
  )
}

fn board(state: State, viewer: Viewer, now: Moment) -> Board {
  // A captain is never offered a section that has left port, or that another trip offers.
  claim if succeeds {
    every trip in result.trips {
      every number: Int {
        if trip.offers(number) {
          state.section_at(viewer.project_id(), number)?.place == :port
            and every other in result.trips {
              if other.offers(number) { other.id == trip.id }
            }
        }
      }
    }
  }

  // Each is labeled with a position that needs it, so the order of the labels is that of the work.
  claim if succeeds {
    every trip in result.trips {
      if trip.captain is none {
        every stack in trip.stacks {
          every cargo in stack {
            state.is_needed_at(viewer.project_id(), cargo.number, cargo.position)
          }
        }
      }
    }
  }

  ahead = outlook.of(state, viewer, now)
  planned = plan.make(ahead.situation, ahead.offers).unclaimed
  prove every voyage in planned {
    every number: Int {
      if voyage.load.times_listed(number) > 0 {
        state.section_at(viewer.project_id(), number)?.place == :port
      }
    }
  } by {
    load.listed_means_carried(voyage.load, number)
  }

  prove every i in 0..planned.size {
    every j in 0..i {
      every number: Int {
        planned[i].load.times_listed(number) == 0 or planned[j].load.times_listed(number) == 0
      }
    }
  }

  prove every voyage in planned {
    every stack in voyage.load.stacks {
      every cargo in stack {
        state.is_needed_at(viewer.project_id(), cargo.number, cargo.position)
      }
    }
  }

  trips = ahead.trips.map(((id, trip)) => {
    voyage: read plan.Voyage? = planned.first_where(each => each.trip == id)
    view(state, viewer, ahead.project, id, trip, voyage?.load, now)
  })

  Board { trips }
}

// An unclaimed load depends on every other trip, so showing one takes the whole board.
fn show(caller: SignedIn<Text>, request: Request, project: Str, trip: Str) -> TripView {
  claim if succeeds { access.admitted_as_crew(project) }

  error.found(list(caller, request, project).trips.first_where(each => each.id == trip))
}

fn check_arrival(arrives: Moment, now: Moment) {
  error.check(arrives > now, "an arrival time has to be in the future", code: "in_the_past")
  check_not_far_off(arrives, now)
}

data NewTrip is Json { arrives: Moment, boat: Boat }
data TripId is Json { id: Text }

fn post(caller: SignedIn<Text>, request: Request, project: Str, new: NewTrip) -> Response {
  claim if succeeds { access.admitted_as_superintendent(project) }

  access.check_may_see_reply(caller, project, :manage)
  database.write(request, caller, (state, tx) => {
    viewer = access.writer_for(state, tx, project, :manage)
    check_arrival(new.arrives, tx.now)
    id = tx.new_id()
    viewer.add_trip(edit state, id, Trip { posted_for: new.arrives, boat: new.boat })
    Created(TripId { id }).respond()
  })
}

fn check_unclaimed(trip: Trip) {
  if trip.sailing is not none {
    fail error.conflict("the trip has been claimed", code: "claimed")
  }
}

fn cancel(caller: SignedIn<Text>, request: Request, project: Str, trip: Str) -> Response {
  database.write(request, caller, (state, tx) => {
    check_unclaimed(access.writer_for(state, tx, project, :manage).trip(state, trip))
    state.trips.remove((project, trip))
    http.empty(204)
  })
}

data Arrival is Json { arrives: Moment }

// Builds the load for the captain's own boat and time, and moves its sections from port to boat.
fn claim_trip(
  caller: SignedIn<Text>,
  request: Request,
  project: Str,
  trip: Str,
  arrival: Arrival,
) -> Response {
  claim if succeeds { access.admitted_as_captain(project) }

  access.check_may_see_reply(caller, project, :sail)
  database.write(request, caller, (state, tx) => {
    viewer = access.writer_for(state, tx, project, :sail)
    posted = viewer.trip(state, trip)
    check_unclaimed(posted)
    check_arrival(arrival.arrives, tx.now)
    if state.trip_claimed_by(project, tx.user_id) is not none {
      fail error.conflict("your boat already has a load", code: "has_trip")
    }

    ahead = outlook.of(state, viewer, tx.now)
    built = ahead.load_for(Offer { trip, arrives: arrival.arrives, boat: viewer.boat() })
    if built.is_empty() {
      fail error.conflict("there is nothing for your boat to bring then", code: "nothing_to_carry")
    }

    turn = tx.new_id()
    sailing = Sailing { captain: tx.user_id, turn, arrives: arrival.arrives, load: built }
    sailings.begin(edit state, viewer, trip, posted, sailing)
    claimed = viewer.trip(state, trip)
    http.json_of(200, view(state, viewer, ahead.project, trip, claimed, none, tx.now))
  })
}

// The load is already stacked, so it stays as it is. A boat that was alongside is at sea again.
fn delay(
  caller: SignedIn<Text>,
  request: Request,
  project: Str,
  trip: Str,
  arrival: Arrival,
) -> Response {
  database.write(request, caller, (state, tx) => {
    viewer = access.writer_for(state, tx, project, :change_sailing)
    found = viewer.trip(state, trip)
    sailing = sailing_of(found)
    viewer.check_commands(sailing)
    if not viewer.may_put_back_at_sea() { check_at_sea(sailing) }
    check_arrival(arrival.arrives, tx.now)
    viewer.save_trip(edit state, trip, Trip {
      ..found,
      sailing: Sailing { ..sailing, arrives: arrival.arrives, is_alongside: false },
    })

    http.empty(204)
  })
}

fn release(caller: SignedIn<Text>, request: Request, project: Str, trip: Str) -> Response {
  database.write(request, caller, (state, tx) => {
    viewer = access.writer_for(state, tx, project, :change_sailing)
    viewer.check_commands(sailing_of(viewer.trip(state, trip)))
    sailings.release(edit state, viewer, trip)
    http.empty(204)
  })
}
