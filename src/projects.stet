// The routes for setting up a project.
import error
import json { Json }
import server/http { Created, Request, Response, SignedIn }
import server/private_rows { Private }
import server/verbs { Verbs }
import ./line { Name, Run, RunLength, SectionType }
import ./state { database, DeckSpace, Project, SecondsPerSection }

pub fn add_routes(edit router: http.Router<Text>) {
  // A line whose type changes at every section takes some 30 bytes a section, plus the type's name.
  router.with(http.Options { max_body: 16 << 20, cpu: 2s }, group => {
    group.write("POST /projects", create)
  })
}

data NewType is Json { name: Name, weight_kg: line.Kilograms }
data NewRun { kind: Name, count: RunLength }
NewRun is Json { kind as "type" }

type NewTypes = List<NewType> where 1 <= it.size <= line.max_types
type NewLine = List<NewRun> where 1 <= it.size <= line.max_sections

data NewProject is Json {
  name: Name,
  types: NewTypes,
  line: NewLine,
  deck_space: DeckSpace,
  seconds_per_section: SecondsPerSection,
  starts: Moment,
}

data ProjectId is Json { id: Text }

fn NewProject.to_project(self) -> Project {
  names = Set.of(@types.map(each => each.name))
  error.check(names.size == @types.size, "two types have the same name", code: "duplicate_type")

  var project = Project {
    name: @name,
    types: @types.map(each => SectionType { name: each.name, weight_kg: each.weight_kg }),
    line: [],
    deck_space: @deck_space,
    seconds_per_section: @seconds_per_section,
    starts: @starts,
  }

  for run in @line {
    project.line.push(Run { kind: known_kind(project, run.kind), count: run.count })
  }

  is_short_enough = line.length(project.line) <= line.max_sections
  error.check(is_short_enough, "a line has at most {line.max_sections} sections", code: "too_long")
  project
}

pub fn known_kind(project: Project, name: Str) -> line.Kind {
  project.kind_named(name)
    else fail error.bad_request("the project has no such type", code: "unknown_type")
}

// Keeps every time that's worked out from this one within the years that JSON can carry.
pub fn check_not_far_off(time: Moment, now: Moment) {
  ten_years = 24h * 3_653
  is_near = now - ten_years <= time <= now + ten_years
  error.check(is_near, "a time has to be within ten years of now", code: "far_off")
}

fn create(caller: SignedIn<Text>, request: Request, new: NewProject) -> Response {
  project = new.to_project()
  database.write(request, caller, (state, tx) => {
    check_not_far_off(project.starts, tx.now)
    id = tx.new_id()
    state.projects.insert(id, Private(id, project))
    Created(ProjectId { id }).respond()
  })
}
