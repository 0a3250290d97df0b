// The terms in which claims speak of the stored data. None of this runs. The data is sound if
// it has the facts that `new_state_is_valid` lists, and state_rules.stet has every route proved to
// keep those.
part of state

// What a claim finds in a row, whoever owns it.
spec fn inside<T: Copy + Owned>(row: Private<T>?) -> T? {
  stored = try row
  stored.read(private_rows.read_as(stored.owner))
}

pub spec fn State.section_at(self, project: Text, number: Int) -> Section? {
  inside(@sections.row((project, number)))
}

pub spec fn State.is_at(self, project: Text, number: Int, kind: Kind, place: Place) -> Bool {
  @section_at(project, number) is some(section) and section.kind == kind and section.place == place
}

pub spec fn State.sailing_at(self, project: Text, trip: Text) -> Sailing? {
  inside(@trips.row((project, trip)))?.sailing
}

pub spec fn State.role_at(self, project: Text, member: Text) -> Role? {
  inside(@crew.row((project, member)))?.role
}

pub spec fn State.has_aboard(self, project: Text, trip: Text, cargo: Cargo) -> Bool {
  @sailing_at(project, trip) is some(sailing) and sailing.load.carries(cargo)
}

spec fn State.has_open_need(self, key: SectionKey, kind: Kind) -> Bool {
  @replacements.row(key) is some(row)
    and row.read(private_rows.read_as(row.owner)) is some(need)
    and need.kind == kind
    and need.replaced_by is none
}

pub spec fn State.count_of(self, project: Text, area: Area, kind: Int) -> Int {
  min(@sections.rows_with(it => it.place, (project, area.name, kind)).size(), 1 << 50)
}

// Whether cargo is a section in port, listed with its real type and weight, for a position that
// needs it.
pub spec fn State.may_ship(self, project: Text, cargo: Cargo) -> Bool {
  @is_at(project, cargo.number, cargo.kind, :port)
    and inside(@projects.row(project))?.types.get(cargo.kind)?.weight_kg == cargo.weight_kg
    and @is_needed_at(project, cargo.number, cargo.position)
}

// Whether this position in the line is still to be laid, and takes this section's type.
pub spec fn State.is_needed_at(self, project: Text, number: Int, position: Int) -> Bool {
  inside(@projects.row(project)) is some(found)
    and @section_at(project, number) is some(section)
    and position > @laid(private_rows.read_as(project))
    and line.spelled_out(found.line).get(position - 1) == section.kind
}

// A section has one place, in its own row. If that's a boat, then that boat's load lists it once,
// and no other claimed load lists it at all.
pub spec fn State.has_one_place_each(self) -> Bool {
  every project: Text {
    every trip: Text {
      every number: Int { @agrees_on(project, trip, number) }
    }
  }
}

pub spec fn State.agrees_on(self, project: Text, trip: Text, number: Int) -> Bool {
  is_aboard = @section_at(project, number)?.place is some(:boat(on)) and on == trip
  (@sailing_at(project, trip)?.load.times_listed(number) else 0) == if is_aboard { 1 } else { 0 }
}

// A Load keeps to the limits of the boat that it names. This says that's its captain's real one.
pub spec fn State.has_true_boats(self) -> Bool {
  every project: Text {
    every trip: Text {
      if @sailing_at(project, trip) is some(sailing) {
        @role_at(project, sailing.captain) == :captain(sailing.load.boat)
      }
    }
  }
}

// A boat with two loads could be over its limits, though each load was within them.
pub spec fn State.has_one_load_each(self) -> Bool {
  every project: Text {
    every trip: Text {
      every other: Text {
        if @sailing_at(project, trip) is some(sailing)
            and @sailing_at(project, other)?.captain == sailing.captain {
          other == trip
        }
      }
    }
  }
}

pub proof fn new_state_is_valid() {
  claim State {}.has_one_place_each() and State {}.has_true_boats() and State {}.has_one_load_each()
}

// Whether all that has been put on a boat since `before` was then in port, and still called for.
pub spec fn State.loaded_as_needed(self, before: State) -> Bool {
  every project: Text {
    every trip: Text {
      every cargo: Cargo {
        if @has_aboard(project, trip, cargo) and not before.has_aboard(project, trip, cargo) {
          before.may_ship(project, cargo)
        }
      }
    }
  }
}

// Whether no section has been laid or rejected, and no need touched, since `before`. A loop over
// sections claims this, so that its route is known to keep the rules about replacement needs.
pub spec fn State.uses_up_nothing_since(self, before: State) -> Bool {
  identical(@replacements, before.replacements) and every key: SectionKey {
    @sections.row(key) == before.sections.row(key)
      or @section_at(key.0, key.1)?.place is not (some(:rejected) | some(:laid(_)))
  }
}

// Whether a section is now in this place, and has the owner and type that it had `before`.
pub spec fn State.has_moved(self, before: State, key: SectionKey, place: Place) -> Bool {
  before.sections.row(key)?.owner == key.0
    and @sections.row(key)?.owner == key.0
    and before.section_at(key.0, key.1) is some(was)
    and @is_at(key.0, key.1, was.kind, place)
}

// Whether the only sections to have changed since `before` are this project's, by this move.
pub spec fn State.only_moved_since(
  self,
  before: State,
  project: Text,
  from: Place,
  to: Place,
) -> Bool {
  every key: SectionKey {
    @sections.row(key) == before.sections.row(key)
      or (key.0 == project
        and before.section_at(key.0, key.1)?.place == from
        and @has_moved(before, key, to))
  }
}

// Whether the only sections to have changed since `before` are new ones, in this project's port.
pub spec fn State.only_stocked_since(self, before: State, project: Text) -> Bool {
  every key: SectionKey {
    @sections.row(key) == before.sections.row(key)
      or (key.0 == project
        and before.sections.row(key) is none
        and @sections.row(key)?.owner == key.0
        and @section_at(key.0, key.1)?.place == :port)
  }
}
