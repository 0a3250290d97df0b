// The rules that every change to the stored data has to pass.
part of state

pub State is saved_state.Stored {
  keeps_members = true

  fn rules(before: State, after: State, edit tx: Tx) {
    // A new table won't compile until it's listed here.
    State { projects, crew, sections, trips, progress, replacements, spare_counts, created } = after

    only_figures_change = projects.all_changes(before.projects, (project, old_row, new_row) => {
      reader = private_rows.read_as(project)
      if old_row is none { return true }
      old_row?.read(reader) is some(was)
        and new_row?.read(reader) is some(now)
        and now.name == was.name
        and now.types == was.types
        and now.line == was.line
    })

    kept_line =
      tx.keeps_rule("a project's line is fixed, as are its name and types", only_figures_change)
    proved require kept_line

    figures_are_theirs = projects.all_changes(before.projects, (project, old_row, _) => {
      old_row is none
        or before.role_of(private_rows.read_as(project), tx.user_id) == :superintendent
    })

    kept_figures =
      tx.keeps_rule("only a superintendent changes a project's figures", figures_are_theirs)
    proved require kept_figures

    kept_loads = tx.keeps_rule(
      "new figures leave every trip and its claimed load alone",
      projects.all_old_rows(before.projects, _ => false)
        or trips.all_old_rows(before.trips, _ => false),
    )
    proved require kept_loads

    by_superintendent = crew.all_changes(before.crew, ((project, member), _, _) => {
      if not before.projects.has(project) { return member == tx.user_id }
      member != tx.user_id
        and before.role_of(private_rows.read_as(project), tx.user_id) == :superintendent
    })

    kept_crew = tx.keeps_rule(
      "only a superintendent changes the crew, and never their own place",
      by_superintendent,
    )
    proved require kept_crew

    counts_are_allowed = spare_counts.all_changes(before.spare_counts, (project, _, new_row) => {
      reader = private_rows.read_as(project)
      before.role_of(reader, tx.user_id) == :superintendent
        and new_row?.read(reader) is some(counts)
        and counts.leave_room_on(after.project(reader).deck_space)
    })

    new_deck_takes_spares = projects.all_changes(before.projects, (project, old_row, new_row) => {
      reader = private_rows.read_as(project)
      if old_row is none { return true }
      now = new_row?.read(reader) else return true
      counts = spare_counts.get(project)?.read(reader) else return true
      counts.leave_room_on(now.deck_space)
    })

    kept_counts = tx.keeps_rule(
      "only a superintendent sets the spares, and they leave room on deck",
      counts_are_allowed and new_deck_takes_spares,
    )
    proved require kept_counts

    moves_are_possible = sections.all_changes(before.sections, ((project, _), old_row, new_row) => {
      is_possible_change(old_row, new_row, private_rows.read_as(project))
    })

    tx.guard_rule(
      "a section is removed only from port, and only moves as pipe can",
      moves_are_possible,
    )

    // A claimed load lists its sections, and each of those names its trip, so a change to either
    // table could make the two disagree.
    var touched = Set<(Text, Text)>()
    _ = trips.all_changes(before.trips, (key, _, _) => {
      touched.add(key)
      true
    })

    _ = sections.all_changes(before.sections, ((project, _), old_row, new_row) => {
      reader = private_rows.read_as(project)
      if old_row?.read(reader)?.place is some(:boat(trip)) { touched.add((project, trip)) }
      if new_row?.read(reader)?.place is some(:boat(trip)) { touched.add((project, trip)) }
      true
    })

    loads_agree =
      touched.all(((project, trip)) => after.load_agrees(private_rows.read_as(project), trip))
    tx.guard_rule("a load lists just the sections that are on its boat", loads_agree)

    loads_are_true =
      touched.all(((project, trip)) => after.load_is_true(private_rows.read_as(project), trip))
    boats_are_unchanged = crew.all_changes(before.crew, ((project, member), _, _) => {
      after.trip_claimed_by(project, member) is none
    })

    tx.guard_rule(
      "a load is built from its captain's boat and its sections' weights",
      loads_are_true and boats_are_unchanged,
    )

    is_in_order = sections.all_changes(before.sections, ((project, _), _, new_row) => {
      reader = private_rows.read_as(project)
      some(Section { kind, place: :laid(position), .. }) = new_row?.read(reader) else return true
      position == before.laid(reader) + 1
        and position == after.laid(reader)
        and line.kind_at(after.project(reader).line, position) == kind
    })

    laid_adds_up = progress.all_changes(before.progress, (project, _, _) => {
      after.laid(private_rows.read_as(project)) == after.count_in(project, :laid)
    })

    tx.guard_rule(
      "the line is laid one section at a time, in its order",
      is_in_order and laid_adds_up,
    )

    deck_has_room = sections.all_changes(before.sections, ((project, _), _, new_row) => {
      reader = private_rows.read_as(project)
      new_row?.read(reader)?.place != :deck
        or after.count_in(project, :deck) <= after.project(reader).deck_space
    })

    new_deck_has_room = projects.all_changes(before.projects, (project, old_row, new_row) => {
      if old_row is none { return true }
      now = new_row?.read(private_rows.read_as(project)) else return true
      after.count_in(project, :deck) <= now.deck_space
    })

    tx.guard_rule(
      "the deck holds no more than it has room for",
      deck_has_room and new_deck_has_room,
    )

    spares_stay_so = sections.all_changes(before.sections, ((project, _), old_row, new_row) => {
      reader = private_rows.read_as(project)
      now = new_row?.read(reader) else return true
      was = old_row?.read(reader) else return not now.is_spare
      match now.place {
        :boat(_) | :deck => was.place is :port or now.is_spare == was.is_spare
        :port | :laid(_) | :rejected => not now.is_spare
      }
    })

    tx.guard_rule(
      "a spare is one from its claim until it's laid, rejected or back in port",
      spares_stay_so,
    )

    spares_are_wanted = sections.all_changes(before.sections, ((project, _), old_row, new_row) => {
      reader = private_rows.read_as(project)
      some(Section { kind, is_spare: true, .. }) = new_row?.read(reader) else return true
      old_row?.read(reader)?.is_spare == true
        or after.spares_held(project, kind) <= after.spares_wanted(reader).by_kind[kind]
    })

    tx.guard_rule("no new spare takes its type past its count", spares_are_wanted)

    each_has_a_need = sections.all_changes(before.sections, (key, old_row, new_row) => {
      reader = private_rows.read_as(key.0)
      not is_rejected(new_row, reader)
        or is_rejected(old_row, reader)
        or (replacements.has(key) and not before.replacements.has(key))
    })

    no_other_needs = replacements.all_changes(before.replacements, (key, old_row, new_row) => {
      reader = private_rows.read_as(key.0)
      if old_row is not none { return new_row is not none }
      some(Section { kind, place: :rejected, .. }) =
        sections.get(key)?.read(reader) else return false
      not is_rejected(before.sections.get(key), reader)
        and new_row?.read(reader) == Replacement { kind, rejected_at: tx.now }
    })

    kept_one_need = tx.keeps_rule(
      "a rejected section has exactly one replacement need",
      each_has_a_need and no_other_needs,
    )
    proved require kept_one_need

    only_met_by_a_lay = replacements.all_changes(before.replacements, (key, old_row, new_row) => {
      reader = private_rows.read_as(key.0)
      was = old_row?.read(reader) else return true
      laid = new_row?.read(reader)?.replaced_by else return false
      was.replaced_by is none
        and new_row?.read(reader) == Replacement { ..was, replaced_by: laid }
        and before.oldest_open_need(key.0, was.kind) == key
        and laid_kind(before.sections.get((key.0, laid)), reader) is none
        and laid_kind(sections.get((key.0, laid)), reader) == was.kind
    })

    each_lay_meets_one = sections.all_changes(before.sections, ((project, number), _, new_row) => {
      reader = private_rows.read_as(project)
      kind = laid_kind(new_row, reader) else return true
      oldest = before.oldest_open_need(project, kind) else return true
      replacements.get(oldest)?.read(reader)?.replaced_by == number
    })

    kept_met_once = tx.keeps_rule(
      "a need is met once, by the next section of its type to be laid, oldest first",
      only_met_by_a_lay and each_lay_meets_one,
    )
    proved require kept_met_once

    pipe_is_theirs = sections.all_changes(before.sections, ((project, _), old_row, new_row) => {
      reader = private_rows.read_as(project)
      role = before.role_of(reader, tx.user_id)
      match (old_row?.read(reader)?.place, new_row?.read(reader)?.place) {
        (none, _) | (_, none) => role == :superintendent
        (some(:port), some(:boat(trip))) => after.sailing(reader, trip)?.captain == tx.user_id
        (some(:boat(trip)), some(:port)) => before.commands(reader, tx.user_id, trip)
        else => role == :vessel
      }
    })

    trips_are_theirs = trips.all_changes(before.trips, ((project, trip), old_row, new_row) => {
      reader = private_rows.read_as(project)
      role = before.role_of(reader, tx.user_id)
      commands = before.commands(reader, tx.user_id, trip)
      match (before.sailing(reader, trip), after.sailing(reader, trip)) {
        (none, none) => role == :superintendent
        (none, some(now)) => old_row is not none
          and role is some(:captain(_))
          and now.captain == tx.user_id
          and not now.is_alongside
        // A trip also ends when the vessel lifts its last section.
        (some(was), none) => commands or (role == :vessel and was.is_alongside and new_row is none)
        (some(was), some(now)) => now.captain == was.captain
          and match (was.is_alongside, now.is_alongside) {
            (_, true) => role == :vessel
            (true, false) => role == :superintendent
            (false, false) => commands
          }
      }
    })

    tx.guard_rule("each of the crew does only their own job", pipe_is_theirs and trips_are_theirs)

    tx.guard_rule(
      "a project has at most 200,000 sections",
      sections.all_changes(
        before.sections,
        ((project, _), _, _) => sections.count_under(project) <= 200_000,
      ),
      message: "This project has as many sections as it may.",
    )
    tx.guard_rule(
      "a project has at most 40 trips at once",
      trips.all_changes(before.trips, ((project, _), _, _) => trips.count_under(project) <= 40),
      message: "This project's board is full.",
    )
    tx.guard_rule(
      "a member creates at most 20 projects",
      created.all_new_values(before.created, count => count, count => count <= 20),
      message: "You have created as many projects as you may.",
    )
    tx.guard_rule(
      "a project has at most 200 crew",
      crew.all_changes(before.crew, ((project, _), _, _) => crew.count_under(project) <= 200),
      message: "This project's crew is full.",
    )

    // These never run. They have the prover show that no route can break them.
    if not tx.skips_proof {
      proved require if before.has_one_place_each() { after.has_one_place_each() }
      proved require if before.has_one_place_each() { moves_are_possible }
      proved require if before.has_one_place_each() { pipe_is_theirs }
      proved require trips_are_theirs
      proved require if before.has_true_boats() { after.has_true_boats() }
      proved require if before.has_one_load_each() { after.has_one_load_each() }
      proved require after.loaded_as_needed(before)
      proved require is_in_order
      proved require if before.has_one_place_each() { deck_has_room }
      proved require new_deck_has_room
    }
  }
}

table is_possible_move(from: Place, to: Place) -> Bool {
  :port    | :boat(_)                       => true
  :boat(_) | :port or :deck                 => true
  :deck    | :port or :laid(_) or :rejected => true
  _        | _                              => false
}

fn is_possible_change(
  old_row: Private<Section>?,
  new_row: Private<Section>?,
  reader: Reader,
) -> Bool {
  match (old_row?.read(reader), new_row?.read(reader)) {
    (none, some(now)) => now.place is :port
    (some(was), some(now)) =>
      was.kind == now.kind and (was.place == now.place or is_possible_move(was.place, now.place))
    // A row that's still there, but can't be read, has been given to another project.
    (some(was), none) => was.place is :port and new_row is none
    (none, none) => false
  }
}

fn State.load_agrees(self, reader: Reader, trip: Str) -> Bool {
  on_boat = @sections.all_with_key(it => it.trip, (reader.owner, trip)).keys().map(key => key.1)
  sailing = @sailing(reader, trip) else return on_boat.is_empty()
  sailing.load.cargo().map(cargo => Int(cargo.number)).sorted() == on_boat
}

// A Load keeps to the limits and weights that it was given. This checks that they're the real ones.
fn State.load_is_true(self, reader: Reader, trip: Str) -> Bool {
  sailing = @sailing(reader, trip) else return true
  captain = @crew.get((reader.owner, sailing.captain))
  types = @project(reader).types
  captain?.read(reader)?.role == :captain(sailing.load.boat) and sailing.load.cargo().all(cargo => {
    section = @sections.get((reader.owner, cargo.number))?.read(reader) else return false
    section.kind == cargo.kind
      and section.is_spare == cargo.is_spare
      and types[cargo.kind].weight_kg == cargo.weight_kg
  })
}

// Counts a type's spares on deck and on claimed boats.
fn State.spares_held(self, project: Str, kind: Kind) -> Int {
  @count_spares_in(project, :deck, kind) + @count_spares_in(project, :boat, kind)
}

fn is_rejected(row: Private<Section>?, reader: Reader) -> Bool {
  row?.read(reader)?.place == :rejected
}

// A section's type, if it has been laid.
fn laid_kind(row: Private<Section>?, reader: Reader) -> Kind? {
  some(Section { kind, place: :laid(_), .. }) = row?.read(reader) else return none
  kind
}

fn State.sailing(self, reader: Reader, trip: Str) -> Sailing? {
  stored = try @trips.get((reader.owner, trip))
  (try stored.read(reader)).sailing
}

fn State.role_of(self, reader: Reader, member: Str) -> Role? {
  @crew.get((reader.owner, member))?.read(reader)?.role
}

// Whether a member is a superintendent, or the captain who has claimed this trip.
fn State.commands(self, reader: Reader, member: Str, trip: Str) -> Bool {
  match @role_of(reader, member) {
    some(:superintendent) => true
    some(:captain(_)) => @sailing(reader, trip)?.captain == member
    some(:vessel) | none => false
  }
}
