// The rules that every change to the stored data has to pass. `rules` lists them by subject and
// says which are proved, and their conditions follow in the same order.
part of state

pub State is saved_state.Stored {
  keeps_members = true

  // Each rule is checked as the server runs, and a change that breaks one isn't saved.
  //
  // A `proved require` never runs. It has the prover show that no route can make its condition
  // false, and it does that only from this function. So a rule has one of three forms:
  // - `keeps_rule` and a `proved require`, if all of it is proved, whatever was stored before.
  // - `guard_rule` and an `if not tx.skips_proof`, if only a part is proved, or the proof needs the
  //   data to have been sound before (state_terms.stet). That block says just what's proved. Its
  //   `if` leaves out the tests that break a rule on purpose.
  // - `guard_rule` alone, if it's only checked.
  fn rules(before: State, after: State, edit tx: Tx) {
    // A new table won't compile until it's listed here.
    State {
      projects,
      crew,
      sections,
      trips,
      created,
      progress: _,
      replacements: _,
      spare_counts: _,
    } = after

    // Projects. These are proved.
    kept_line = tx.keeps_rule(
      "a project's line is fixed, as are its name and types",
      only_figures_change(before, after),
    )
    proved require kept_line

    kept_figures = tx.keeps_rule(
      "only a superintendent changes a project's figures",
      figures_are_theirs(before, after, tx.user_id),
    )
    proved require kept_figures

    kept_loads = tx.keeps_rule(
      "new figures leave every trip and its claimed load alone",
      projects.all_old_rows(before.projects, _ => false)
        or trips.all_old_rows(before.trips, _ => false),
    )
    proved require kept_loads

    // Where sections are. This is proved.
    can_move_so = moves_are_possible(before, after)
    tx.guard_rule("a section is removed only from port, and only moves as pipe can", can_move_so)
    if not tx.skips_proof {
      proved require if before.has_one_place_each() { can_move_so }
    }

    // Claimed loads. These conditions are only checked, but much the same is proved in other terms.
    touched = touched_trips(before, after)
    tx.guard_rule(
      "a load lists just the sections that are on its boat",
      loads_agree(after, touched),
    )
    tx.guard_rule(
      "a load is built from its captain's boat and its sections' weights",
      loads_are_true(after, touched) and boats_are_unchanged(before, after),
    )
    if not tx.skips_proof {
      proved require if before.has_one_place_each() { after.has_one_place_each() }
      proved require if before.has_true_boats() { after.has_true_boats() }
      proved require if before.has_one_load_each() { after.has_one_load_each() }
      proved require after.loaded_as_needed(before)
    }

    // The line. Its order is proved, but that the count of laid sections adds up is only checked.
    is_in_order = lays_are_in_order(before, after)
    tx.guard_rule(
      "the line is laid one section at a time, in its order",
      is_in_order and laid_adds_up(before, after),
    )
    if not tx.skips_proof {
      proved require is_in_order
    }

    // The deck. This is proved.
    lifts_fit = deck_has_room(before, after)
    new_deck_fits = new_deck_has_room(before, after)
    tx.guard_rule("the deck holds no more than it has room for", lifts_fit and new_deck_fits)
    if not tx.skips_proof {
      proved require if before.has_one_place_each() { lifts_fit }
      proved require new_deck_fits
    }

    // Spares. The first rule is proved, and the other two are only checked.
    kept_counts = tx.keeps_rule(
      "only a superintendent sets the spares, and they leave room on deck",
      counts_are_allowed(before, after, tx.user_id) and new_deck_takes_spares(before, after),
    )
    proved require kept_counts

    tx.guard_rule(
      "a spare is one from its claim until it's laid, rejected or back in port",
      spares_stay_so(before, after),
    )
    tx.guard_rule("no new spare takes its type past its count", spares_are_wanted(before, after))

    // Replacement needs. These are proved, but that `oldest_open_need` is the oldest is only
    // tested.
    kept_one_need = tx.keeps_rule(
      "a rejected section has exactly one replacement need",
      each_has_a_need(before, after) and no_other_needs(before, after, tx.now),
    )
    proved require kept_one_need

    kept_met_once = tx.keeps_rule(
      "a need is met once, by the next section of its type to be laid, oldest first",
      only_met_by_a_lay(before, after) and each_lay_meets_one(before, after),
    )
    proved require kept_met_once

    // The crew and their jobs. These are proved.
    kept_crew = tx.keeps_rule(
      "only a superintendent changes the crew, and never their own place",
      crew_is_theirs(before, after, tx.user_id),
    )
    proved require kept_crew

    may_move_pipe = pipe_is_theirs(before, after, tx.user_id)
    may_change_trips = trips_are_theirs(before, after, tx.user_id)
    tx.guard_rule("each of the crew does only their own job", may_move_pipe and may_change_trips)
    if not tx.skips_proof {
      proved require if before.has_one_place_each() { may_move_pipe }
      proved require may_change_trips
    }

    // Quotas. These are only checked, since the routes leave it to them to refuse a request. The
    // `message` makes that a 409.
    tx.guard_rule(
      "a project has at most 200,000 sections",
      sections.all_changes(
        before.sections,
        ((project, _), _, _) => sections.count_under(project) <= 200_000,
      ),
      message: "This project has as many sections as it may.",
    )
    tx.guard_rule(
      "a project has at most 40 trips at once",
      trips.all_changes(before.trips, ((project, _), _, _) => trips.count_under(project) <= 40),
      message: "This project's board is full.",
    )
    tx.guard_rule(
      "a member creates at most 20 projects",
      created.all_new_values(before.created, count => count, count => count <= 20),
      message: "You have created as many projects as you may.",
    )
    tx.guard_rule(
      "a project has at most 200 crew",
      crew.all_changes(before.crew, ((project, _), _, _) => crew.count_under(project) <= 200),
      message: "This project's crew is full.",
    )
  }
}

// Projects.

fn only_figures_change(before: State, after: State) -> Bool {
  after.projects.all_changes(before.projects, (project, old_row, new_row) => {
    reader = private_rows.read_as(project)
    if old_row is none { return true }
    old_row?.read(reader) is some(was)
      and new_row?.read(reader) is some(now)
      and now.name == was.name
      and now.types == was.types
      and now.line == was.line
  })
}

fn figures_are_theirs(before: State, after: State, caller: Str) -> Bool {
  after.projects.all_changes(before.projects, (project, old_row, _) => {
    old_row is none or before.role_of(private_rows.read_as(project), caller) == :superintendent
  })
}

// Where sections are.

fn moves_are_possible(before: State, after: State) -> Bool {
  after.sections.all_changes(before.sections, ((project, _), old_row, new_row) => {
    is_possible_change(old_row, new_row, private_rows.read_as(project))
  })
}

fn is_possible_change(
  old_row: Private<Section>?,
  new_row: Private<Section>?,
  reader: Reader,
) -> Bool {
  match (old_row?.read(reader), new_row?.read(reader)) {
    (none, some(now)) => now.place is :port
    (some(was), some(now)) =>
      was.kind == now.kind and (was.place == now.place or is_possible_move(was.place, now.place))
    // A row that's still there, but can't be read, has been given to another project.
    (some(was), none) => was.place is :port and new_row is none
    (none, none) => false
  }
}

table is_possible_move(from: Place, to: Place) -> Bool {
  :port    | :boat(_)                       => true
  :boat(_) | :port or :deck                 => true
  :deck    | :port or :laid(_) or :rejected => true
  _        | _                              => false
}

// Claimed loads.

// A claimed load lists its sections, and each of those names its trip, so a change to either table
// could make the two disagree. This gives the key of each trip that has to be checked.
fn touched_trips(before: State, after: State) -> Set<(Text, Text)> {
  var touched = Set<(Text, Text)>()
  _ = after.trips.all_changes(before.trips, (key, _, _) => {
    touched.add(key)
    true
  })

  _ = after.sections.all_changes(before.sections, ((project, _), old_row, new_row) => {
    reader = private_rows.read_as(project)
    if old_row?.read(reader)?.place is some(:boat(trip)) { touched.add((project, trip)) }
    if new_row?.read(reader)?.place is some(:boat(trip)) { touched.add((project, trip)) }
    true
  })

  touched
}

fn loads_agree(state: State, trips: Set<(Text, Text)>) -> Bool {
  trips.all(((project, trip)) => {
    on_boat = state.sections.all_with_key(it => it.trip, (project, trip)).keys().map(key => key.1)
    sailing = state.sailing(private_rows.read_as(project), trip) else return on_boat.is_empty()
    sailing.load.cargo().map(cargo => Int(cargo.number)).sorted() == on_boat
  })
}

fn loads_are_true(state: State, trips: Set<(Text, Text)>) -> Bool {
  trips.all(((project, trip)) => state.load_is_true(private_rows.read_as(project), trip))
}

// A Load keeps to the limits and weights that it was given. This checks that they're the real ones.
fn State.load_is_true(self, reader: Reader, trip: Str) -> Bool {
  sailing = @sailing(reader, trip) else return true
  captain = @crew.get((reader.owner, sailing.captain))
  types = @project(reader).types
  captain?.read(reader)?.role == :captain(sailing.load.boat) and sailing.load.cargo().all(cargo => {
    section = @sections.get((reader.owner, cargo.number))?.read(reader) else return false
    section.kind == cargo.kind
      and section.is_spare == cargo.is_spare
      and types[cargo.kind].weight_kg == cargo.weight_kg
  })
}

fn boats_are_unchanged(before: State, after: State) -> Bool {
  after.crew.all_changes(before.crew, ((project, member), _, _) => {
    after.trip_claimed_by(project, member) is none
  })
}

fn State.sailing(self, reader: Reader, trip: Str) -> Sailing? {
  stored = try @trips.get((reader.owner, trip))
  (try stored.read(reader)).sailing
}

// The line.

fn lays_are_in_order(before: State, after: State) -> Bool {
  after.sections.all_changes(before.sections, ((project, _), _, new_row) => {
    reader = private_rows.read_as(project)
    some(Section { kind, place: :laid(position), .. }) = new_row?.read(reader) else return true
    position == before.laid(reader) + 1
      and position == after.laid(reader)
      and line.kind_at(after.project(reader).line, position) == kind
  })
}

fn laid_adds_up(before: State, after: State) -> Bool {
  after.progress.all_changes(before.progress, (project, _, _) => {
    after.laid(private_rows.read_as(project)) == after.count_in(project, :laid)
  })
}

// The deck.

fn deck_has_room(before: State, after: State) -> Bool {
  after.sections.all_changes(before.sections, ((project, _), _, new_row) => {
    reader = private_rows.read_as(project)
    new_row?.read(reader)?.place != :deck
      or after.count_in(project, :deck) <= after.project(reader).deck_space
  })
}

fn new_deck_has_room(before: State, after: State) -> Bool {
  after.projects.all_changes(before.projects, (project, old_row, new_row) => {
    if old_row is none { return true }
    now = new_row?.read(private_rows.read_as(project)) else return true
    after.count_in(project, :deck) <= now.deck_space
  })
}

// Spares.

fn counts_are_allowed(before: State, after: State, caller: Str) -> Bool {
  after.spare_counts.all_changes(before.spare_counts, (project, _, new_row) => {
    reader = private_rows.read_as(project)
    before.role_of(reader, caller) == :superintendent
      and new_row?.read(reader) is some(counts)
      and counts.leave_room_on(after.project(reader).deck_space)
  })
}

fn new_deck_takes_spares(before: State, after: State) -> Bool {
  after.projects.all_changes(before.projects, (project, old_row, new_row) => {
    reader = private_rows.read_as(project)
    if old_row is none { return true }
    now = new_row?.read(reader) else return true
    counts = after.spare_counts.get(project)?.read(reader) else return true
    counts.leave_room_on(now.deck_space)
  })
}

fn spares_stay_so(before: State, after: State) -> Bool {
  after.sections.all_changes(before.sections, ((project, _), old_row, new_row) => {
    reader = private_rows.read_as(project)
    now = new_row?.read(reader) else return true
    was = old_row?.read(reader) else return not now.is_spare
    match now.place {
      :boat(_) | :deck => was.place is :port or now.is_spare == was.is_spare
      :port | :laid(_) | :rejected => not now.is_spare
    }
  })
}

fn spares_are_wanted(before: State, after: State) -> Bool {
  after.sections.all_changes(before.sections, ((project, _), old_row, new_row) => {
    reader = private_rows.read_as(project)
    some(Section { kind, is_spare: true, .. }) = new_row?.read(reader) else return true
    old_row?.read(reader)?.is_spare == true
      or after.spares_held(project, kind) <= after.spares_wanted(reader).by_kind[kind]
  })
}

// Counts a type's spares on deck and on claimed boats.
fn State.spares_held(self, project: Str, kind: Kind) -> Int {
  @count_spares_in(project, :deck, kind) + @count_spares_in(project, :boat, kind)
}

// Replacement needs.

fn each_has_a_need(before: State, after: State) -> Bool {
  after.sections.all_changes(before.sections, (key, old_row, new_row) => {
    reader = private_rows.read_as(key.0)
    not is_rejected(new_row, reader)
      or is_rejected(old_row, reader)
      or (after.replacements.has(key) and not before.replacements.has(key))
  })
}

fn no_other_needs(before: State, after: State, time: Moment) -> Bool {
  after.replacements.all_changes(before.replacements, (key, old_row, new_row) => {
    reader = private_rows.read_as(key.0)
    if old_row is not none { return new_row is not none }
    some(Section { kind, place: :rejected, .. }) =
      after.sections.get(key)?.read(reader) else return false
    not is_rejected(before.sections.get(key), reader)
      and new_row?.read(reader) == Replacement { kind, rejected_at: time }
  })
}

fn only_met_by_a_lay(before: State, after: State) -> Bool {
  after.replacements.all_changes(before.replacements, (key, old_row, new_row) => {
    reader = private_rows.read_as(key.0)
    was = old_row?.read(reader) else return true
    laid = new_row?.read(reader)?.replaced_by else return false
    was.replaced_by is none
      and new_row?.read(reader) == Replacement { ..was, replaced_by: laid }
      and before.oldest_open_need(key.0, was.kind) == key
      and laid_kind(before.sections.get((key.0, laid)), reader) is none
      and laid_kind(after.sections.get((key.0, laid)), reader) == was.kind
  })
}

fn each_lay_meets_one(before: State, after: State) -> Bool {
  after.sections.all_changes(before.sections, ((project, number), _, new_row) => {
    reader = private_rows.read_as(project)
    kind = laid_kind(new_row, reader) else return true
    oldest = before.oldest_open_need(project, kind) else return true
    after.replacements.get(oldest)?.read(reader)?.replaced_by == number
  })
}

fn is_rejected(row: Private<Section>?, reader: Reader) -> Bool {
  row?.read(reader)?.place == :rejected
}

// A section's type, if it has been laid.
fn laid_kind(row: Private<Section>?, reader: Reader) -> Kind? {
  some(Section { kind, place: :laid(_), .. }) = row?.read(reader) else return none
  kind
}

// The crew and their jobs.

fn crew_is_theirs(before: State, after: State, caller: Str) -> Bool {
  after.crew.all_changes(before.crew, ((project, member), _, _) => {
    if not before.projects.has(project) { return member == caller }
    member != caller and before.role_of(private_rows.read_as(project), caller) == :superintendent
  })
}

fn pipe_is_theirs(before: State, after: State, caller: Str) -> Bool {
  after.sections.all_changes(before.sections, ((project, _), old_row, new_row) => {
    reader = private_rows.read_as(project)
    role = before.role_of(reader, caller)
    match (old_row?.read(reader)?.place, new_row?.read(reader)?.place) {
      (none, _) | (_, none) => role == :superintendent
      (some(:port), some(:boat(trip))) => after.sailing(reader, trip)?.captain == caller
      (some(:boat(trip)), some(:port)) => before.commands(reader, caller, trip)
      else => role == :vessel
    }
  })
}

fn trips_are_theirs(before: State, after: State, caller: Str) -> Bool {
  after.trips.all_changes(before.trips, ((project, trip), old_row, new_row) => {
    reader = private_rows.read_as(project)
    role = before.role_of(reader, caller)
    commands = before.commands(reader, caller, trip)
    match (before.sailing(reader, trip), after.sailing(reader, trip)) {
      (none, none) => role == :superintendent
      (none, some(now)) => old_row is not none
        and role is some(:captain(_))
        and now.captain == caller
        and not now.is_alongside
      // A trip also ends when the vessel lifts its last section.
      (some(was), none) => commands or (role == :vessel and was.is_alongside and new_row is none)
      (some(was), some(now)) => now.captain == was.captain
        and match (was.is_alongside, now.is_alongside) {
          (_, true) => role == :vessel
          (true, false) => role == :superintendent
          (false, false) => commands
        }
    }
  })
}

fn State.role_of(self, reader: Reader, member: Str) -> Role? {
  @crew.get((reader.owner, member))?.read(reader)?.role
}

// Whether a member is a superintendent, or the captain who has claimed this trip.
fn State.commands(self, reader: Reader, member: Str, trip: Str) -> Bool {
  match @role_of(reader, member) {
    some(:superintendent) => true
    some(:captain(_)) => @sailing(reader, trip)?.captain == member
    some(:vessel) | none => false
  }
}
