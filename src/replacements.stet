// The route that lists the needs which rejected sections leave.
import json { Json }
import server/http { Request, SignedIn }
import server/verbs { Verbs }
import ./access
import ./paging { Paging }
import ./state { database, Replacement }

pub fn add_routes(edit router: http.Router<Text>) {
  router.read("GET /projects/:project/replacements", list)
}

data NeedView { rejected: Int, kind: Text, rejected_at: Moment, replaced_by: Int? }
NeedView is Json { kind as "type" }
data NeedList is Json { replacements: List<NeedView>, next: Text? }

fn list(caller: SignedIn<Text>, request: Request, project: Str, paging: Paging) -> NeedList {
  claim if succeeds { access.admitted_as_superintendent_or_vessel(project) }

  database.read(request, state => {
    viewer = access.viewer_for(state, caller, project, :see_pipe)
    types = viewer.project(state).types
    rows = state.replacements.all().under(project)
    page = rows.page(paging.from, paging.limit, ((_, rejected), row) => {
      Replacement { kind, rejected_at, replaced_by } = viewer.read(row)
      NeedView { rejected, kind: types[kind].name, rejected_at, replaced_by }
    })

    NeedList { replacements: page.items, next: page.next }
  })
}
