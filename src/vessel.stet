// The routes by which the vessel reports what it has done with each section.
import error
import server/http { Request, Response, SignedIn }
import server/private_rows { Private }
import server/verbs { Verbs }
import ./access { Viewer }
import ./checks { check_at_sea, sailing_of }
import ./line { Kind }
import ./sailings
import ./state { database, Progress, Replacement, Section, State, Trip }

pub fn add_routes(edit router: http.Router<Text>) {
  router.write("POST /projects/:project/trips/:trip/arrive", arrive)
  router.write("POST /projects/:project/sections/:number/lift", lift)
  router.write("POST /projects/:project/sections/:number/lay", lay)
  router.write("POST /projects/:project/sections/:number/return", send_back)
  router.write("POST /projects/:project/sections/:number/reject", reject)
}

fn arrive(caller: SignedIn<Text>, request: Request, project: Str, trip: Str) -> Response {
  database.write(request, caller, (state, tx) => {
    viewer = access.writer_for(state, tx, project, :handle_pipe)
    found = viewer.trip(state, trip)
    var sailing = sailing_of(found)
    check_at_sea(sailing)
    sailing.is_alongside = true
    sailing.arrives = tx.now
    viewer.save_trip(edit state, trip, Trip { ..found, sailing })
    http.empty(204)
  })
}

// Moves a section from the top of a stack to the deck.
fn lift(caller: SignedIn<Text>, request: Request, project: Str, number: Int) -> Response {
  database.write(request, caller, (state, tx) => {
    viewer = access.writer_for(state, tx, project, :handle_pipe)
    :boat(trip) = viewer.section(state, number).place
      else fail error.conflict("that section isn't on a boat", code: "not_on_boat")
    sailing =
      viewer.trip(state, trip).sailing else panic("a section is on a trip that nobody claimed")
    if not sailing.is_alongside {
      fail error.conflict("its boat isn't here", code: "not_alongside")
    }

    stack = sailing.load.stacks.find_where(
      each => each.first() is some(top) and top.number == number
    ) else fail error.conflict("another section lies on top of it", code: "buried")
    if state.count_in(project, :deck) >= viewer.project(state).deck_space {
      fail error.conflict("the deck is full", code: "deck_full")
    }

    sailings.lift(edit state, viewer, trip, stack)
    http.empty(204)
  })
}

fn section_on_deck(state: State, viewer: Viewer, number: Int) -> Section {
  section = viewer.section(state, number)
  if section.place is not :deck {
    fail error.conflict("that section isn't on deck", code: "not_on_deck")
  }

  section
}

fn lay(caller: SignedIn<Text>, request: Request, project: Str, number: Int) -> Response {
  database.write(request, caller, (state, tx) => {
    viewer = access.writer_for(state, tx, project, :handle_pipe)
    section = section_on_deck(state, viewer, number)
    position = viewer.laid(state) + 1
    needed = line.kind_at(viewer.project(state).line, position)
      else fail error.conflict("the line is finished", code: "finished")
    if section.kind != needed {
      fail error.conflict("position {position} takes another type", code: "wrong_type")
    }

    meet_oldest_need(edit state, viewer, section.kind, number)
    viewer.move_section(edit state, number, :laid(position))
    state.progress.put(project, Private(project, Progress { laid: position, last_laid_at: tx.now }))
    http.empty(204)
  })
}

// Records that a section which has just been laid stands in for a rejected one, if any is waiting.
fn meet_oldest_need(edit state: State, viewer: Viewer, kind: Kind, laid: Int) {
  oldest = state.oldest_open_need(viewer.project_id(), kind) else return
  _ = state.replacements.update(oldest, row => {
    row = Private(viewer.project_id(), Replacement { ..viewer.read(row), replaced_by: laid })
  })
}

// The line's positions don't change, so the planner finds one more section of this type for them.
fn reject(caller: SignedIn<Text>, request: Request, project: Str, number: Int) -> Response {
  database.write(request, caller, (state, tx) => {
    viewer = access.writer_for(state, tx, project, :handle_pipe)
    section = section_on_deck(state, viewer, number)
    viewer.move_section(edit state, number, :rejected)
    need = Replacement { kind: section.kind, rejected_at: tx.now }
    state.replacements.insert((project, number), Private(project, need))
    http.empty(204)
  })
}

// Sends a section back to port, which is the way out of a deck that's full of the wrong types.
fn send_back(caller: SignedIn<Text>, request: Request, project: Str, number: Int) -> Response {
  database.write(request, caller, (state, tx) => {
    viewer = access.writer_for(state, tx, project, :handle_pipe)
    _ = section_on_deck(state, viewer, number)
    viewer.move_section(edit state, number, :port)
    http.empty(204)
  })
}
