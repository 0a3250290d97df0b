// The checks of a request that more than one file of routes makes. Each fails with the refusal.
import error
import ./line { Kind }
import ./state { Project, Sailing, Trip }

pub fn known_kind(project: Project, name: Str) -> Kind {
  project.kind_named(name)
    else fail error.bad_request("the project has no such type", code: "unknown_type")
}

// Keeps every time that's worked out from this one within the years that JSON can carry.
pub fn check_not_far_off(time: Moment, now: Moment) {
  ten_years = 24h * 3_653
  is_near = now - ten_years <= time <= now + ten_years
  error.check(is_near, "a time has to be within ten years of now", code: "far_off")
}

pub fn sailing_of(trip: Trip) -> Sailing {
  trip.sailing else fail error.conflict("the trip hasn't been claimed", code: "unclaimed")
}

pub fn check_at_sea(sailing: Sailing) {
  if sailing.is_alongside {
    fail error.conflict("the boat has already arrived", code: "alongside")
  }
}
