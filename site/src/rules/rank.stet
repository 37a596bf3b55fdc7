// How plans are ranked.
import ./flight { Flight, is_flight_of, is_steady }
import ./forecast { begun, goes_as_foretold, times }
import ./mission { Mission, Observation }
import ./plan { Plan }
import ./science { outcome }
import ./score { score }
import ./thrusters { Grams }
import ./timing { shift_minutes }
import ./unloading { Kind, end_of }

part proofs/rank

// How a shift comes out, or what's left of one. The lesser ranks first, going by the first field in
// which two differ. `starts` has the firings' minutes, in order.
pub data Rank {
  safe_modes: Int = 0,
  protected_lost: Int = 0,
  lost: Int = 0,
  fuel: Grams = 0.0,
  firings: Int = 0,
  starts: List<Int> = [],
}

pub Rank is Ordered

// A rank as claims have it, with no limit on its numbers, and its fuel in decigrams.
pub type Standing = (Int, Int, Int, Int, Int, List<Int>)

pub spec fn Rank.standing(self) -> Standing {
  (@safe_modes, @protected_lost, @lost, @fuel.units, @firings, @starts)
}

// The same six things, read off a flight.
pub spec fn standing(mission: Mission, flight: Flight) -> Standing {
  standing_from(mission.observations, flight, 0, 0)
}

// This counts the observations that begin from `since` on, and the unloadings from `minute` on.
pub spec fn standing_from(
  observations: [Observation],
  flight: Flight,
  since: Int,
  minute: Int,
) -> Standing {
  opaque

  require 0 <= minute <= shift_minutes

  (
    starts_from(flight, :safe_mode, minute).size,
    observations.count(it => it.span.start >= since and it.came_protected and is_lost(it, flight)),
    observations.count(it => it.span.start >= since and is_lost(it, flight)),
    flight.samples[shift_minutes].fuel.units - flight.samples[minute].fuel.units,
    starts_from(flight, :firing, minute).size,
    starts_from(flight, :firing, minute),
  )
}

spec fn is_lost(observation: Observation, flight: Flight) -> Bool {
  not is_steady(flight, observation.span.start, observation.span.end)
}

spec fn starts_from(flight: Flight, kind: Kind, minute: Int) -> List<Int> {
  require 0 <= minute <= shift_minutes
  decreases shift_minutes - minute
  claim every start in result { 0 <= start < shift_minutes and begun(flight, start) == kind }

  if minute == shift_minutes { return [] }
  later = starts_from(flight, kind, minute + 1)
  if begun(flight, minute) == kind { [minute] + later } else { later }
}

// Plans are ranked by the very figures that the trainee is shown.
pub proof fn standing_has_the_score(plan: Plan, flown: Flight) {
  require is_flight_of(plan, flown)

  spec ranked = standing(plan.mission, flown)
  claim if score(plan.mission, flown) returns shown {
    ranked.1 == shown.protected_lost and ranked.2 == shown.lost and ranked.3 == shown.fuel.units
  }

  flight.is_as_planned(plan, flown)
  if score(plan.mission, flown) returns _ { counts_alike(plan.mission.observations, flown) }
}
