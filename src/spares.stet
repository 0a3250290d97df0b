// The route by which a superintendent says how many spares of each type to keep on deck.
import error
import json { Json }
import server/http { Request, Response, SignedIn }
import server/private_rows { Private }
import server/verbs { Verbs }
import ./access
import ./checks { known_kind }
import ./line { Kind, SpareCount, SpareCounts }
import ./state { database, Project }

pub fn add_routes(edit router: http.Router<Text>) {
  router.write("PUT /projects/:project/spares", set)
}

data Wanted { kind: Text, count: SpareCount }
Wanted is Json { kind as "type" }
data WantedList is Json { spares: List<Wanted> }

fn WantedList.to_counts(self, project: Project) -> SpareCounts {
  var counts = line.no_spares(project.types.size)
  var listed = Set<Kind>()
  for wanted in @spares {
    kind = known_kind(project, wanted.kind)
    error.check(not listed.has(kind), "a type is listed twice", code: "duplicate_type")
    listed.add(kind)
    counts.by_kind[kind] = wanted.count
  }

  error.check(
    counts.leave_room_on(project.deck_space),
    "the spares have to total less than the deck's space",
    code: "too_many_spares",
  )
  counts
}

// Replaces the whole list. The sections that are spares already stay so.
fn set(caller: SignedIn<Text>, request: Request, project: Str, list: WantedList) -> Response {
  database.write(request, caller, (state, tx) => {
    viewer = access.writer_for(state, tx, project, :manage)
    state.spare_counts.put(project, Private(project, list.to_counts(viewer.project(state))))
    http.empty(204)
  })
}
