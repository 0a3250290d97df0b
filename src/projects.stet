// The routes for setting up a project.
import error
import json { Json }
import server/http { Created, Request, Response, SignedIn }
import server/private_rows { Private }
import server/verbs { Verbs }
import ./access { Founder }
import ./checks { check_not_far_off, known_kind }
import ./line { Name, Run, RunLength, SectionType }
import ./paging { Paging }
import ./state { database, CrewMember, DeckSpace, Project, SecondsPerSection }

pub fn add_routes(edit router: http.Router<Text>) {
  // A line whose type changes at every section takes some 30 bytes a section, plus the type's name.
  router.with(http.Options { max_body: 16 << 20, cpu: 2s }, group => {
    group.write("POST /projects", create)
    group.read("GET /projects/:project", show)
  })

  router.read("GET /projects", list)
}

data TypeJson is Json { name: Name, weight_kg: line.Kilograms }
data RunJson { kind: Name, count: RunLength }
RunJson is Json { kind as "type" }

type NewTypes = List<TypeJson> where 1 <= it.size <= line.max_types
type NewLine = List<RunJson> where 1 <= it.size <= line.max_sections

data NewProject is Json {
  name: Name,
  types: NewTypes,
  line: NewLine,
  deck_space: DeckSpace,
  seconds_per_section: SecondsPerSection,
  starts: Moment,
}

data ProjectId is Json { id: Text }

fn NewProject.to_project(self) -> Project {
  names = Set.of(@types.map(each => each.name))
  error.check(names.size == @types.size, "two types have the same name", code: "duplicate_type")

  var project = Project {
    name: @name,
    types: @types.map(each => SectionType { name: each.name, weight_kg: each.weight_kg }),
    line: [],
    deck_space: @deck_space,
    seconds_per_section: @seconds_per_section,
    starts: @starts,
  }

  for run in @line {
    project.line.push(Run { kind: known_kind(project, run.kind), count: run.count })
  }

  is_short_enough = line.length(project.line) <= line.max_sections
  error.check(is_short_enough, "a line has at most {line.max_sections} sections", code: "too_long")
  project
}

fn create(founder: Founder, request: Request, new: NewProject) -> Response {
  project = new.to_project()
  database.write(request, founder.caller, (state, tx) => {
    check_not_far_off(project.starts, tx.now)
    id = tx.new_id()
    state.add_project(founder, id, project)
    name = error.found(tx.members.get(tx.user_id)).name
    state.crew.insert((id, tx.user_id), Private(id, CrewMember { name, role: :superintendent }))
    state.created.put(tx.user_id, (state.created.get(tx.user_id) else 0) + 1)
    Created(ProjectId { id }).respond()
  })
}

data ProjectView is Json {
  id: Text,
  name: Text,
  types: List<TypeJson>,
  line: List<RunJson>,
  deck_space: Int,
  seconds_per_section: Int,
  starts: Moment,
}

fn show(caller: SignedIn<Text>, request: Request, project: Str) -> ProjectView {
  claim if succeeds { access.admitted_as_crew(project) }

  database.read(request, state => {
    found = access.viewer_for(state, caller, project, :see_board).project(state)
    ProjectView {
      id: project,
      name: found.name,
      types: found.types.map(each => TypeJson { name: each.name, weight_kg: each.weight_kg }),
      line: found.line.map(run => RunJson { kind: found.types[run.kind].name, count: run.count }),
      deck_space: found.deck_space,
      seconds_per_section: found.seconds_per_section,
      starts: found.starts,
    }
  })
}

data ProjectSummary is Json { id: Text, name: Text }
data ProjectList is Json { projects: List<ProjectSummary>, next: Text? }

fn list(caller: SignedIn<Text>, request: Request, paging: Paging) -> ProjectList {
  database.read(request, state => {
    places = state.crew.all_with_key(it => it.member, caller.id)
    page = places.page(paging.from, paging.limit, ((id, _), _) => {
      ProjectSummary {
        id,
        name: access.viewer_for(state, caller, id, :see_board).project(state).name,
      }
    })

    ProjectList { projects: page.items, next: page.next }
  })
}
