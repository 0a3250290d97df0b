// Gathers what the planner needs from a project's rows. Unclaimed loads are never stored. They're
// planned again from these rows whenever someone looks, so they follow every report at once.
import ./access { Viewer }
import ./line { Kind }
import ./load { Cargo, Load }
import ./plan { Offer, Situation, Voyage }
import ./state { Project, State, Trip }

pub data Outlook {
  project: Project,
  trips: List<(Text, Trip)>,  // by id, in order of arrival
  situation: Situation,
  offers: List<Offer>,  // in order of arrival
}

pub fn of(state: State, viewer: Viewer, now: Moment) -> Outlook {
  // These carry what `plan.make` claims of a situation over to the stored rows.
  claim result.situation.has_distinct_stock()
  claim every cargo: Cargo {
    if result.situation.calls_for(cargo) { state.may_ship(viewer.project_id(), cargo) }
  }

  project = viewer.project(state)
  trips = viewer.trips(state).sorted_by(((_, trip)) => trip.arrives())
  offers = trips
    .filter(((_, trip)) => trip.status(now) is :open)
    .map(((id, trip)) => Offer { trip: id, arrives: trip.posted_for, boat: trip.boat })

  laid = viewer.laid(state)
  pace = 1s * project.seconds_per_section
  ready = viewer.last_laid_at(state).map(last => last + pace) else project.starts
  on_deck = state.rows_in(viewer.project_id(), :deck).map(row => viewer.read(row))
  situation = Situation {
    weights: project.types.map(each => each.weight_kg),
    port: List.filled_by(
      project.types.size,
      kind => state.numbers_in(viewer.project_id(), :port, Kind(kind)),
    ),
    deck: on_deck.filter(each => not each.is_spare).map(each => each.kind),
    spares_on_deck: on_deck.filter(each => each.is_spare).map(each => each.kind),
    spares_wanted: viewer.spares_wanted(state),
    deck_space: project.deck_space,
    to_lay: line.remaining(project.line, laid),
    next_position: laid + 1,
    next_needed: max(now, ready),
    pace,
    claimed: claimed_voyages(trips, now),
  }

  Outlook { project, trips, situation, offers }
}

fn claimed_voyages(trips: [(Text, Trip)], now: Moment) -> List<Voyage> {
  sailings = trips.filter_map(((id, trip)) => trip.sailing.map(sailing => (id, sailing)))
  sailings.sorted_by(((_, sailing)) => sailing.turn[..]).map(((id, sailing)) => {
    // An overdue boat is expected at any moment, but it isn't here yet.
    arrives = if sailing.is_alongside { now } else { max(sailing.arrives, now + 1ms) }
    Voyage { trip: id, arrives, load: sailing.load }
  })
}

// The load that a trip gets if this boat takes it at this time, with the other trips as they are.
pub fn Outlook.load_for(self, wanted: Offer) -> Load {
  claim every cargo: Cargo {
    if result.carries(cargo) { @situation.calls_for(cargo) }
  }

  claim if @situation.has_distinct_stock() {
    every number: Int { result.times_listed(number) <= 1 }
  }

  claim every kind: Int { @situation.allows_spares(kind, result.spares_of(kind)) }
  claim result.boat == wanted.boat

  others = @offers.filter(offer => offer.trip != wanted.trip)
  offers = (others + [wanted]).sorted_by(offer => (offer.arrives, offer.trip[..]))
  planned = plan.make(@situation, offers).unclaimed
  planned.first_where(voyage => voyage.trip == wanted.trip)?.load
    else panic("an offer wasn't planned")
}
