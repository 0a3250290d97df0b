// The route that says when, and for want of which type, the work would first stop.
import json { Json }
import server/http { Request, SignedIn }
import server/verbs { Verbs }
import ./access { Viewer }
import ./line { Kind, Number }
import ./outlook { Outlook }
import ./plan { Stop }
import ./state { database, State }

pub fn add_routes(edit router: http.Router<Text>) {
  router.with(
    http.Options { cpu: 2s },
    group => group.read("GET /projects/:project/forecast", show),
  )
}

type CauseName = late_boat | deck_full | buried | no_trip | no_stock

// `trip` is the boat that the vessel would wait for. `until` is left out if that's overdue.
data StopView {
  at: Moment,
  position: Int,
  kind: Text,
  cause: CauseName,
  trip: Text?,
  until: Moment?,
}

StopView is Json { kind as "type" }

data NextView {
  position: Int,
  kind: Text,
  needed_at: Moment,
  lift: List<Number>,
  lift_spares: List<Number>,
}

NextView is Json { kind as "type" }

data TypeView {
  kind: Text,
  to_lay: Int,
  on_deck: List<Number>,
  on_boats: Int,
  in_port: Int,
  open_replacements: Int,
  spares_wanted: Int,
  spares_on_deck: List<Number>,
  spares_on_boats: Int,
}

TypeView is Json { kind as "type" }

data Forecast {
  laid: Int,
  next: NextView?,
  first_stop: StopView?,
  first_stop_if_nobody_claims: StopView?,
  first_stop_without_overdue: StopView?,
  overdue_trips: List<Text>,
  types: List<TypeView>,
}

Forecast is Json { writes_null = true }

fn show(caller: SignedIn<Text>, request: Request, project: Str) -> Forecast {
  claim if succeeds { access.admitted_as_superintendent_or_vessel(project) }

  now = Clock.now()
  database.read(request, state => {
    viewer = access.viewer_for(state, caller, project, :see_pipe)
    ahead = outlook.of(state, viewer, now)
    as_posted = plan.make(ahead.situation, ahead.offers)
    if_nobody_claims = plan.make(ahead.situation, [])
    overdue_trips =
      ahead.trips.filter(((_, trip)) => trip.status(now) is :overdue).map(each => each.0)
    stop_without_overdue = if overdue_trips.is_empty() {
      none
    } else {
      plan.make(ahead.situation.without(overdue_trips), []).first_stop
    }

    // The advice comes from the same plan as the board's loads and `first_stop`, so that following
    // it keeps to them.
    next = ahead.situation.to_lay.first().map(kind => NextView {
      position: ahead.situation.next_position,
      kind: ahead.project.types[kind].name,
      needed_at: ahead.situation.next_needed,
      lift: as_posted.advice.lifts,
      lift_spares: as_posted.advice.spare_lifts,
    })

    Forecast {
      laid: viewer.laid(state),
      next,
      first_stop: as_posted.first_stop.map(stop => stop_view(ahead, stop, overdue_trips)),
      first_stop_if_nobody_claims: if_nobody_claims.first_stop.map(
        stop => stop_view(ahead, stop, overdue_trips)
      ),
      first_stop_without_overdue: stop_without_overdue.map(
        stop => stop_view(ahead, stop, overdue_trips)
      ),
      overdue_trips,
      types: List.filled_by(
        ahead.project.types.size,
        kind => type_view(state, viewer, ahead, Kind(kind)),
      ),
    }
  })
}

fn stop_view(ahead: Outlook, stop: Stop, overdue_trips: [Text]) -> StopView {
  (cause, trip, until): (CauseName, Text?, Moment?) = match stop.cause {
    :late_boat(late, _) if overdue_trips.has(late) => (:late_boat, late, none)
    :late_boat(late, arrives) => (:late_boat, late, arrives)
    :deck_full => (:deck_full, none, none)
    :buried => (:buried, none, none)
    :no_trip => (:no_trip, none, none)
    :no_stock => (:no_stock, none, none)
  }

  kind = ahead.project.types[stop.kind].name
  StopView { at: stop.at, position: stop.position, kind, cause, trip, until }
}

fn type_view(state: State, viewer: Viewer, ahead: Outlook, kind: Kind) -> TypeView {
  project = viewer.project_id()
  TypeView {
    kind: ahead.project.types[kind].name,
    to_lay: ahead.situation.to_lay.count(each => each == kind),
    on_deck: state.numbers_in(project, :deck, kind),
    on_boats: state.count_type_in(project, :boat, kind),
    in_port: ahead.situation.port[kind].size,
    open_replacements: state.replacements.all_by(it => it.open).under((project, kind)).count(),
    spares_wanted: ahead.situation.spares_wanted.by_kind[kind],
    spares_on_deck: state.spare_numbers_in(project, :deck, kind),
    spares_on_boats: state.count_spares_in(project, :boat, kind),
  }
}
