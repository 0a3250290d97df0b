// The changes that put pipe on a boat or take it off. Each edits a load and its sections together,
// so that the two never disagree about where a section is.
import ./access { Viewer }
import ./load { Cargo, Load }
import ./state { Place, Sailing, Section, SectionKey, State, Trip }
import ./line

// Saves a claim, and moves its load's sections from port to boat.
pub fn begin(edit state: State, viewer: Viewer, id: Str, posted: Trip, sailing: Sailing) {
  proved require state.sailing_at(viewer.project_id(), id) is none
  proved require state.role_at(viewer.project_id(), sailing.captain) == :captain(sailing.load.boat)
  proved require every other: Text {
    state.sailing_at(viewer.project_id(), other)?.captain != sailing.captain
  }

  proved require every number: Int { sailing.load.times_listed(number) <= 1 }
  proved require every cargo: Cargo {
    if sailing.load.carries(cargo) { state.may_ship(viewer.project_id(), cargo) }
  }

  claim if succeeds and (old state).has_one_place_each() { state.has_one_place_each() }
  claim if succeeds and (old state).has_true_boats() { state.has_true_boats() }
  claim if succeeds and (old state).has_one_load_each() { state.has_one_load_each() }
  claim if succeeds { state.loaded_as_needed(old state) }
  claim if succeeds {
    state.only_moved_since(old state, viewer.project_id(), :port, :boat(id))
  }

  prove every number: Int {
    if sailing.load.times_listed(number) > 0 {
      state.section_at(viewer.project_id(), number)?.place == :port
    }
  } by {
    load.listed_means_carried(sailing.load, number)
  }

  move_cargo(edit state, viewer, sailing.load, :boat(id))
  viewer.save_trip(edit state, id, Trip { ..posted, sailing })
}

// Moves the top section of a stack to the deck. Lifting a boat's last one ends its trip.
pub fn lift(edit state: State, viewer: Viewer, id: Str, stack: Size) {
  claim if succeeds {
    state.count_in(viewer.project_id(), :deck)
      <= (old state).count_in(viewer.project_id(), :deck) + 1
  }

  claim state.uses_up_nothing_since(old state)
  claim if succeeds and (old state).has_one_place_each() { state.has_one_place_each() }
  claim if succeeds and (old state).has_true_boats() { state.has_true_boats() }
  claim if succeeds and (old state).has_one_load_each() { state.has_one_load_each() }
  claim if succeeds { state.loaded_as_needed(old state) }
  claim if succeeds and (old state).has_one_place_each() {
    state.only_moved_since(old state, viewer.project_id(), :boat(id), :deck)
  }

  // No other trip changes, and this one either ends or keeps its captain and stays where it is.
  claim state.trips.differs_only_at((old state).trips, (viewer.project_id(), id))
  claim if succeeds and state.trips.row((viewer.project_id(), id)) is not none {
    (old state).sailing_at(viewer.project_id(), id) is some(was)
      and state.trips.row((viewer.project_id(), id))?.owner == viewer.project_id()
      and state.sailing_at(viewer.project_id(), id) is some(now)
      and now.captain == was.captain
      and now.is_alongside == was.is_alongside
  }

  trip = viewer.trip(state, id)
  var sailing = trip.sailing else panic("nobody claimed the trip")
  Cargo { number, is_spare, .. } = sailing.load.lift(stack)
  spec left = sailing.load
  prove if state.has_one_place_each() { state.agrees_on(viewer.project_id(), id, number) }
  prove if state.has_one_place_each() {
    state.section_at(viewer.project_id(), number)?.place == :boat(id)
  }

  spec lifted = state.section_at(viewer.project_id(), number)?.kind else 0
  viewer.move_section(edit state, number, :deck, is_spare)
  proof one_more_on_deck(old state, state, viewer.project_id(), lifted, line.max_types)
  if sailing.load.is_empty() {
    state.trips.remove((viewer.project_id(), id))
  } else {
    viewer.save_trip(edit state, id, Trip { ..trip, sailing })
  }

  prove every other: Int {
    (state.sailing_at(viewer.project_id(), id)?.load.times_listed(other) else 0)
      == left.times_listed(other)
  }

  prove state.section_at(viewer.project_id(), number)?.place == :deck
  prove every key: SectionKey {
    key == (viewer.project_id(), Int(number))
      or state.section_at(key.0, key.1) == (old state).section_at(key.0, key.1)
  }

  prove every other: Int {
    ((old state).sailing_at(viewer.project_id(), id)?.load.times_listed(other) else 0)
      == left.times_listed(other) + if other == number { 1 } else { 0 }
  }

  prove every other: Int {
    if (old state).agrees_on(viewer.project_id(), id, other) and (old state).has_one_place_each() {
      state.agrees_on(viewer.project_id(), id, other)
    }
  }

  prove if (old state).has_one_place_each() { state.has_one_place_each() } by {
    one_trip_changed(old state, state, viewer.project_id(), id)
  }
}

// Puts what's left of a load back in port. A trip that had reached the vessel is then over, and any
// other goes back on the board.
pub fn release(edit state: State, viewer: Viewer, id: Str) {
  claim if succeeds and (old state).has_one_place_each() { state.has_one_place_each() }
  claim if succeeds and (old state).has_true_boats() { state.has_true_boats() }
  claim if succeeds and (old state).has_one_load_each() { state.has_one_load_each() }
  claim if succeeds { state.loaded_as_needed(old state) }
  claim if succeeds and (old state).has_one_place_each() {
    state.only_moved_since(old state, viewer.project_id(), :boat(id), :port)
  }

  trip = viewer.trip(state, id)
  sailing = trip.sailing else panic("nobody claimed the trip")
  prove if state.has_one_place_each() {
    every number: Int { state.agrees_on(viewer.project_id(), id, number) }
  }

  move_cargo(edit state, viewer, sailing.load, :port)
  if sailing.is_alongside {
    state.trips.remove((viewer.project_id(), id))
  } else {
    viewer.save_trip(edit state, id, Trip { ..trip, sailing: none })
  }
}

fn move_cargo(edit state: State, viewer: Viewer, moved: Load, place: Place) {
  require place is :port | :boat(_)
  claim state.uses_up_nothing_since(old state)
  claim if succeeds {
    every key: SectionKey {
      if key.0 == viewer.project_id() and moved.times_listed(key.1) > 0 {
        state.has_moved(old state, key, place)
      } else {
        state.sections.row(key) == (old state).sections.row(key)
      }
    }
  }

  listed = moved.cargo()
  for done, cargo in listed {
    invariant state.uses_up_nothing_since(old state)
    invariant every key: SectionKey {
      if key.0 == viewer.project_id() and listed[..done].count(each => each.number == key.1) > 0 {
        state.has_moved(old state, key, place)
      } else {
        state.sections.row(key) == (old state).sections.row(key)
      }
    }

    viewer.move_section(edit state, cargo.number, place, cargo.is_spare and place is :boat(_))
  }
}

spec fn is_on_another_boat(section: Section?, id: Text) -> Bool {
  section?.place is some(:boat(other)) and other != id
}

// A change to one trip need only be right about that trip, if it leaves other boats' pipe alone.
proof fn one_trip_changed(before: State, after: State, project: Text, id: Text) {
  require before.has_one_place_each()
  require every key: (Text, Text) {
    key == (project, id) or after.sailing_at(key.0, key.1) == before.sailing_at(key.0, key.1)
  }

  require every key: SectionKey {
    (was, now) = (before.section_at(key.0, key.1), after.section_at(key.0, key.1))
    was == now
      or (key.0 == project and not is_on_another_boat(was, id) and not is_on_another_boat(now, id))
  }

  require every number: Int { after.agrees_on(project, id, number) }
  claim after.has_one_place_each()
}

proof fn one_more_on_deck(before: State, after: State, project: Text, lifted: Int, kinds: Int) {
  require every kind in 0..kinds {
    after.count_of(project, :deck, kind)
      <= before.count_of(project, :deck, kind) + if kind == lifted { 1 } else { 0 }
  }

  claim range_list(0, kinds).sum(kind => after.count_of(project, :deck, kind))
    <= range_list(0, kinds).sum(kind => before.count_of(project, :deck, kind))
      + if 0 <= lifted < kinds { 1 } else { 0 }

  if kinds > 0 { one_more_on_deck(before, after, project, lifted, kinds - 1) }
}
