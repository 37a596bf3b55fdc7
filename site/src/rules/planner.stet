// Finds the plan that ranks first, of all that could be flown from now on.
import ./advice { spoiled_by }
import ./flight { fly }
import ./forecast { ByUnloading, Coast, Forecast, Kind }
import ./mission { Mission, Observation }
import ./plan { Failure, Plan }
import ./thrusters { Grams }
import ./timing { shift_minutes }

// How a shift comes out, or what's left of one. The lesser ranks first, going by the first field in
// which two differ. `starts` has the firings' minutes, in order.
pub data Rank {
  safe_modes: Int = 0,
  protected_lost: Int = 0,
  lost: Int = 0,
  fuel: Grams = 0.0,
  firings: Int = 0,
  starts: List<Int> = [],
}

pub Rank is Ordered

// A wheel that fails later is a surprise, which no plan can allow for.
pub fn best_plan(plan: Plan, now: Int) -> Plan {
  require 0 <= now <= shift_minutes
  require plan.failure is not some(failure) or failure.minute <= now

  with_starts(plan, now, search(Forecast(plan), plan, now).starts)
}

// What the planner flies when it has the shift to itself, with nothing protected. The failure is as
// much of a surprise as it was to the trainee.
pub fn flown_alone(mission: Mission, failure: Failure?) -> Plan {
  var plan = Plan(mission)
  for index in 0..mission.observations.size { _ = plan.set_protected(index, false, 0) }
  plan = best_plan(plan, 0)
  known = failure else return plan
  _ = plan.fail_wheel(known.wheel, known.minute)
  best_plan(plan, known.minute)
}

// The best plan with the observation at `index` unprotected.
pub data Offer { index: Int, rank: Rank }

// The offers are in rank order.
pub data Outlook { plan: Plan, offers: List<Offer> }

pub fn outlook(plan: Plan, now: Int) -> Outlook {
  require 0 <= now <= shift_minutes
  require plan.failure is not some(failure) or failure.minute <= now

  forecast = Forecast(plan)
  rank = search(forecast, plan, now)
  best = with_starts(plan, now, rank.starts)
  if fly(best).next_limit(now + 1) is none { return Outlook { plan: best, offers: [] } }

  var offers = List<Offer>()
  for index, observation in plan.mission.observations {
    var freed = copy plan
    if observation.is_protected and freed.set_protected(index, false, now) {
      offer = Offer { index, rank: search(forecast, freed, now) }
      if offer.rank.safe_modes < rank.safe_modes { offers.push(offer) }
    }
  }

  Outlook { plan: best, offers: offers.sorted_by(offer => offer.rank) }
}

fn with_starts(plan: Plan, now: Int, starts: [Int]) -> Plan {
  var changed = copy plan
  changed.cancel_from(now)
  for start in starts {
    if start >= now and not changed.add(start, now) {
      panic("the search chose a start with no room")
    }
  }

  changed
}

// The search covers the whole shift, and simply has no choice in the minutes that have been flown.
type Freedom = must_fire | may_fire | cannot_fire

data Opening { freedom: Freedom, spoiled: List<Observation> }

fn opening(kept: Plan, now: Int, start: Int) -> Opening {
  freedom = if kept.firings.has(start) {
    Freedom.must_fire
  } else if start >= now and kept.has_room(start) {
    Freedom.may_fire
  } else {
    Freedom.cannot_fire
  }

  Opening { freedom, spoiled: spoiled_by(kept, start) }
}

// Works back from the end of the shift, and finds the best way on from each unloading.
fn search(forecast: Forecast, plan: Plan, now: Int) -> Rank {
  var kept = copy plan
  kept.cancel_from(now)
  openings = List.filled_by(shift_minutes, start => opening(kept, now, start))

  unknown = List.filled(shift_minutes, Rank {})
  var best = ByUnloading { firings: unknown, safe_modes: unknown }
  for start in reverse 0..shift_minutes {
    if openings[start].freedom != :cannot_fire {
      best.firings[start] = best_way(forecast.after.at(:firing, start), plan, openings, best)
    }

    best.safe_modes[start] = best_way(forecast.after.at(:safe_mode, start), plan, openings, best)
  }

  best_way(forecast.first, plan, openings, best)
}

// A coast ends in a firing, or else runs its course.
fn best_way(coast: Coast, plan: Plan, openings: [Opening], best: ByUnloading<Rank>) -> Rank {
  limit = coast.span.end
  var way = Rank {}
  if limit < shift_minutes {
    spoiled = plan.mission.observations.filter(it => it.span.overlaps(Kind.safe_mode.span(limit)))
    way = by_way_of(coast, :safe_mode, limit, spoiled, best.at(:safe_mode, limit))
  }

  for start in reverse coast.span.start..limit {
    opening = openings[start]
    if opening.freedom == :cannot_fire { continue }
    firing = by_way_of(coast, :firing, start, opening.spoiled, best.at(:firing, start))
    if opening.freedom == :must_fire or firing < way { way = firing }
  }

  way
}

// An observation that began before the coast was lost to the unloading before it.
fn by_way_of(coast: Coast, kind: Kind, start: Int, spoiled: [Observation], rest: Rank) -> Rank {
  Rank {
    safe_modes: rest.safe_modes + Int(kind == :safe_mode),
    protected_lost: rest.protected_lost
      + spoiled.count(it => it.span.start >= coast.span.start and it.came_protected),
    lost: rest.lost + spoiled.count(it => it.span.start >= coast.span.start),
    fuel: rest.fuel + coast.fuel(kind, start),
    firings: rest.firings + Int(kind == :firing),
    starts: if kind == :firing { [start] + rest.starts } else { rest.starts },
  }
}
