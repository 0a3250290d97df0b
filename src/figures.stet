// The route by which a superintendent changes a project's pace, start and deck space.
import error
import json { Json }
import server/http { Request, Response, SignedIn }
import server/verbs { Verbs }
import ./access { Viewer }
import ./checks { check_not_far_off }
import ./state { database, DeckSpace, Project, SecondsPerSection, State }

pub fn add_routes(edit router: http.Router<Text>) {
  router.write("PATCH /projects/:project", change)
}

// A figure may be left out, but as in a new project it can't be null.
data Changes { seconds_per_section: SecondsPerSection?, starts: Moment?, deck_space: DeckSpace? }
Changes is Json { null_is_none = false }

fn Changes.applied_to(self, project: Project) -> Project {
  Project {
    ..project,
    seconds_per_section: @seconds_per_section else project.seconds_per_section,
    starts: @starts else project.starts,
    deck_space: @deck_space else project.deck_space,
  }
}

// What's on the boats doesn't count, since it can wait there until the deck has room.
fn check_deck_suffices(state: State, viewer: Viewer, deck_space: DeckSpace) {
  if state.count_in(viewer.project_id(), :deck) > deck_space {
    fail error.conflict("more sections than that are on deck", code: "deck_full")
  }

  if not viewer.spares_wanted(state).leave_room_on(deck_space) {
    fail error.conflict(
      "the spares have to total less than the deck's space",
      code: "too_many_spares",
    )
  }
}

// No plan is stored, so the unclaimed loads and the forecast follow by themselves.
fn change(caller: SignedIn<Text>, request: Request, project: Str, changes: Changes) -> Response {
  database.write(request, caller, (state, tx) => {
    viewer = access.writer_for(state, tx, project, :manage)
    if changes.starts is some(starts) { check_not_far_off(starts, tx.now) }
    changed = changes.applied_to(viewer.project(state))
    check_deck_suffices(state, viewer, changed.deck_space)
    state.replace_project(project, changed)
    http.empty(204)
  })
}
