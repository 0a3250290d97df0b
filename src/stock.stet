// The routes for entering numbered sections in port or removing them, and finding where each is.
import error
import json { Json }
import server/http { Request, Response, SignedIn }
import server/private_rows { Private }
import server/verbs { Verbs }
import ./access
import ./checks { known_kind }
import ./line { Kind, Name, Number }
import ./paging { Paging }
import ./state { database, Area, Project, Section, State }

pub fn add_routes(edit router: http.Router<Text>) {
  router.with(http.Options { max_body: 256 << 10 }, group => {
    group.write("POST /projects/:project/sections", receive)
  })

  router.read("GET /projects/:project/sections", list)
  router.read("GET /projects/:project/sections/:number", show)
  router.write("DELETE /projects/:project/sections/:number", remove)
}

type Numbers = List<Number> where 1 <= it.size <= 5_000
data Delivery { kind: Name, numbers: Numbers }
Delivery is Json { kind as "type" }

// Adds all of the sections to the port's stock, or none of them.
fn receive(caller: SignedIn<Text>, request: Request, project: Str, delivery: Delivery) -> Response {
  database.write(request, caller, (state, tx) => {
    viewer = access.writer_for(state, tx, project, :manage)
    kind = known_kind(viewer.project(state), delivery.kind)
    add_to_port(edit state, project, kind, delivery.numbers)
    http.empty(204)
  })
}

fn add_to_port(edit state: State, project: Str, kind: Kind, numbers: [Number]) {
  claim state.uses_up_nothing_since(old state)
  claim state.only_stocked_since(old state, project)

  for number in numbers {
    if state.sections.has((project, number)) {
      fail error.conflict("there is already a section {number}", code: "number_taken")
    }

    state.sections.insert((project, number), Private(project, Section { kind, place: :port }))
  }
}

// Only its own row names a section that's in port, since unclaimed loads aren't stored.
fn remove(caller: SignedIn<Text>, request: Request, project: Str, number: Int) -> Response {
  database.write(request, caller, (state, tx) => {
    viewer = access.writer_for(state, tx, project, :manage)
    if viewer.section(state, number).place is not :port {
      fail error.conflict("that section isn't in port", code: "not_in_port")
    }

    state.sections.remove((project, number))
    http.empty(204)
  })
}

data SectionView {
  number: Int,
  kind: Text,
  place: Area,
  trip: Text? = none,
  position: Int? = none,
  spare: Bool?,  // true or left out
}

SectionView is Json { kind as "type" }

fn view(project: Project, number: Int, section: Section) -> SectionView {
  shown = SectionView {
    number,
    kind: project.types[section.kind].name,
    place: section.place.area(),
    spare: if section.is_spare { true } else { none },
  }

  match section.place {
    :boat(trip) => SectionView { ..shown, trip }
    :laid(position) => SectionView { ..shown, position }
    :port | :deck | :rejected => shown
  }
}

fn show(caller: SignedIn<Text>, request: Request, project: Str, number: Int) -> SectionView {
  claim if succeeds { access.admitted_as_superintendent_or_vessel(project) }

  database.read(request, state => {
    viewer = access.viewer_for(state, caller, project, :see_pipe)
    view(viewer.project(state), number, viewer.section(state, number))
  })
}

data SectionList is Json { sections: List<SectionView>, next: Text? }

fn list(caller: SignedIn<Text>, request: Request, project: Str, paging: Paging) -> SectionList {
  claim if succeeds { access.admitted_as_superintendent_or_vessel(project) }

  database.read(request, state => {
    viewer = access.viewer_for(state, caller, project, :see_pipe)
    found = viewer.project(state)
    page = state.sections.all()
      .under(project)
      .page(paging.from, paging.limit, ((_, number), row) => {
        view(found, number, viewer.read(row))
      })

    SectionList { sections: page.items, next: page.next }
  })
}
