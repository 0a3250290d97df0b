// Gathers what the planner needs from a project's rows. Unclaimed loads are never stored. They're
// planned again from these rows whenever someone looks, so they follow every report at once.
import ./access { Viewer }
import ./line { Kind, Number }
import ./plan { Offer, Situation }
import ./state { Place, Project, State, Trip }

pub data Outlook {
  project: Project,
  trips: List<(Text, Trip)>,  // by id, in order of arrival
  situation: Situation,
  offers: List<Offer>,  // in order of arrival
}

pub fn of(state: State, viewer: Viewer, now: Moment) -> Outlook {
  project = viewer.project(state)
  trips = viewer.trips(state).sorted_by(((_, trip)) => trip.arrives)
  offers = trips
    .filter(((_, trip)) => trip.status(now) is :open)
    .map(((id, trip)) => Offer { trip: id, arrives: trip.arrives, boat: trip.boat })

  situation = Situation {
    weights: project.types.map(each => each.weight_kg),
    port: List.filled_by(project.types.size, kind => numbers_in(state, viewer, :port, Kind(kind))),
    deck: [],
    deck_space: project.deck_space,
    to_lay: line.remaining(project.line, 0),
    next_position: 1,
    next_needed: max(now, project.starts),
    pace: 1s * project.seconds_per_section,
    claimed: [],
  }

  Outlook { project, trips, situation, offers }
}

// Lowest first.
fn numbers_in(state: State, viewer: Viewer, place: Place, kind: Kind) -> List<Number> {
  rows = state.sections.all_with_key(it => it.place, (viewer.project_id(), place.name(), kind))
  rows.keys().map(((_, number)) => Number(number))
}
