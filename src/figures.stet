// The route by which a superintendent changes a project's pace and start.
import json { Json }
import server/http { Request, Response, SignedIn }
import server/verbs { Verbs }
import ./access
import ./projects
import ./state { database, Project, SecondsPerSection }

pub fn add_routes(edit router: http.Router<Text>) {
  router.write("PATCH /projects/:project", change)
}

// A figure may be left out, but as in a new project it can't be null.
data Changes { seconds_per_section: SecondsPerSection?, starts: Moment? }
Changes is Json { null_is_none = false }

fn Changes.applied_to(self, project: Project) -> Project {
  Project {
    ..project,
    seconds_per_section: @seconds_per_section else project.seconds_per_section,
    starts: @starts else project.starts,
  }
}

// No plan is stored, so the unclaimed loads and the forecast follow by themselves.
fn change(caller: SignedIn<Text>, request: Request, project: Str, changes: Changes) -> Response {
  database.write(request, caller, (state, tx) => {
    viewer = access.writer_for(state, tx, project, :manage)
    if changes.starts is some(starts) { projects.check_not_far_off(starts, tx.now) }
    changed = changes.applied_to(viewer.project(state))
    state.replace_project(project, changed)
    http.empty(204)
  })
}
