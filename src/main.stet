// A job board that gives supply boats loads of pipe in the order that a laying vessel will use it.
// NOTES.md lists what must always hold, and README.md says what makes sure of it.

import cores
import settings
import system
import server/auth
import server/config
import server/http
import server/members
import server/private_rows
import server/saved_state
import ./access
import ./accounts
import ./crew
import ./figures
import ./forecast
import ./founder_key
import ./projects
import ./replacements
import ./spares
import ./state { database }
import ./stock
import ./trips
import ./vessel

// A project's rows are read only for its crew, and by the rules that check each change.
claim never uses private_rows.read_as except [
  access.viewer_for,
  access.writer_for,
  state.State.rules,
]

// No project is created unless the same request has had its key accepted.
claim before state.State.add_project inside http.run_route {
  founder_key.FounderKey.matches returned true
}

fn add_routes(edit router: http.Router<Text>) {
  accounts.add_routes(edit router)
  projects.add_routes(edit router)
  figures.add_routes(edit router)
  crew.add_routes(edit router)
  stock.add_routes(edit router)
  spares.add_routes(edit router)
  trips.add_routes(edit router)
  vessel.add_routes(edit router)
  replacements.add_routes(edit router)
  forecast.add_routes(edit router)
  router.health("/healthz", () => true)
}

fn sign_in(request: http.SignInRequest) -> auth.SignIn<Text> {
  members.identify_caller(request, database.members())
}

// HOSTS lists the names that the server answers to, DATA is the folder for its data, and
// FOUNDER_KEY is the secret for creating projects.
fn main() {
  system.private_file_modes()  // so that this machine's other users can't read what it saves
  host = settings.host("HOST") else "127.0.0.1"
  port = settings.port("PORT") else 8080
  key = founder_key.from_settings()
  http_config = http.Config { max_body: 65_536, logged_params: ["project", "trip", "number"] }

  // Check the settings first, since opening the data may upgrade it, and that can't be undone.
  http_config.validate(host)
  with settings.Given = settings.give(key), saved_state.Store = database.open() {
    cores.each(config.core_count(port), _ => {
      http.serve(
        host,
        port,
        http_config,
        sign_in,
        http.coded_errors,
        add_routes,
        store: database.upkeep(),
      )
    })
  }
}
