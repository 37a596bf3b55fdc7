// Finds the plan that ranks first, of all that could be flown from now on.
import ./course { share_a_course }
import ./flight { Flight, fly, follows, is_flight_of, is_steady }
import ./forecast { ByUnloading, Coast, Forecast, begun, goes_as_foretold }
import ./mission { Mission, Observation }
import ./plan { Failure, Plan, are_alternatives, firing_minutes, firing_span }
import ./rank { Rank, Standing, overlapping, standing, standing_from, with_unloading }
import ./thrusters { Grams }
import ./timing { shift_minutes }
import ./unloading { Kind, end_of, spoiled_by }

part proofs/planner

// No other choice of the firings that could still be canceled ranks above this plan's.
pub spec fn ranks_first(plan: Plan, now: Int) -> Bool {
  every own: Flight {
    every rival: Plan {
      every other: Flight {
        if is_flight_of(plan, own)
            and are_alternatives(rival, plan, now)
            and is_flight_of(rival, other) {
          standing(plan.mission, own) <= standing(plan.mission, other)
        }
      }
    }
  }
}

// Safe mode calls off none of the firings that are still to come.
pub spec fn flies_them_all(plan: Plan, now: Int) -> Bool {
  every own: Flight {
    if is_flight_of(plan, own) {
      every start in plan.firings { start < now or begun(own, start) == :firing }
    }
  }
}

// A wheel that fails later is a surprise, which no plan can allow for.
pub fn best_plan(plan: Plan, now: Int) -> Plan {
  require 0 <= now <= shift_minutes
  require plan.failure is not some(failure) or failure.minute <= now
  claim are_alternatives(result, plan, now)
    and ranks_first(result, now)
    and flies_them_all(result, now)

  with_starts(plan, now, search(Forecast(plan), plan, now))
}

// What the planner flies when it has the shift to itself, with nothing protected. The failure is as
// much of a surprise as it was to the trainee.
pub fn flown_alone(mission: Mission, failure: Failure?) -> Plan {
  var plan = Plan(mission)
  for index in 0..mission.observations.size { _ = plan.set_protected(index, false, 0) }
  plan = best_plan(plan, 0)
  known = failure else return plan
  _ = plan.fail_wheel(known.wheel, known.minute)
  best_plan(plan, known.minute)
}

// The best plan with the observation at `index` unprotected.
pub data Offer { index: Int, rank: Rank }

// The offers are in rank order.
pub data Outlook { plan: Plan, offers: List<Offer> }

pub fn outlook(plan: Plan, now: Int) -> Outlook {
  require 0 <= now <= shift_minutes
  require plan.failure is not some(failure) or failure.minute <= now
  claim are_alternatives(result.plan, plan, now) and ranks_first(result.plan, now)
  claim flies_them_all(result.plan, now)

  forecast = Forecast(plan)
  least = search(forecast, plan, now)
  best = with_starts(plan, now, least)
  if fly(best).next_limit(now + 1) is none { return Outlook { plan: best, offers: [] } }

  var offers = List<Offer>()
  for index, observation in plan.mission.observations {
    var freed = copy plan
    if observation.is_protected and freed.set_protected(index, false, now) {
      offer = Offer { index, rank: search(forecast, freed, now) }
      if offer.rank.safe_modes < least.safe_modes { offers.push(offer) }
    }
  }

  Outlook { plan: best, offers: offers.sorted_by(offer => offer.rank) }
}

fn with_starts(plan: Plan, now: Int, least: Rank) -> Plan {
  proved require 0 <= now <= shift_minutes and is_least(least, plan, now)
  claim are_alternatives(result, plan, now)
    and ranks_first(result, now)
    and flies_them_all(result, now)

  var changed = copy plan
  changed.cancel_from(now)
  for start in least.starts {
    if start >= now and not changed.add(start, now) {
      panic("the search chose a start with no room")
    }
  }

  proof least_ranks_first(least, plan, changed, now)
  changed
}

// The search covers the whole shift, and simply has no choice in the minutes that have been flown.
type Freedom = must_fire | may_fire | cannot_fire

data Opening { freedom: Freedom, spoiled: List<Observation> }

// `openings` has each minute of the shift.
type Schedule { observations: List<Observation>, openings: List<Opening> }
  claim @openings.size == shift_minutes
  claim every start, it in @openings {
    it.spoiled == overlapping(@observations, start, start + firing_minutes)
  }

// `kept` has just the firings that can't be canceled.
fn opening(kept: Plan, now: Int, start: Int) -> Opening {
  require 0 <= start < shift_minutes
  claim result.spoiled == overlapping(kept.mission.observations, start, start + firing_minutes)
  claim result.is_right_for(kept, now, start)

  freedom = if kept.firings.has(start) {
    Freedom.must_fire
  } else if start >= now and kept.has_room(start) {
    Freedom.may_fire
  } else {
    Freedom.cannot_fire
  }

  Opening { freedom, spoiled: spoiled_by(firing_span(start), kept.mission.observations) }
}

fn search(forecast: Forecast, plan: Plan, now: Int) -> Rank {
  require 0 <= now <= shift_minutes
  claim if forecast.is_for(plan) and (plan.failure is not some(failure) or failure.minute <= now) {
    is_least(result, plan, now)
  }

  var kept = copy plan
  kept.cancel_from(now)
  schedule = Schedule {
    observations: copy plan.mission.observations,
    openings: List.filled_by(shift_minutes, start => opening(kept, now, start)),
  }

  least = best_from_the_start(forecast, schedule)
  proof if forecast.is_for(plan) and (plan.failure is not some(failure) or failure.minute <= now) {
    covers_every_plan(least, forecast, plan, kept, schedule, now)
  }

  least
}

// Works back from the end of the shift, and finds the best way on from each unloading.
fn best_from_the_start(forecast: Forecast, schedule: Schedule) -> Rank {
  claim every flight: Flight {
    if obeys(flight, schedule) and forecast.foretells(flight) {
      bounds(result, schedule, flight, 0, 0)
    }
  }

  unknown = List.filled(shift_minutes, Rank {})
  var best = ByUnloading { firings: unknown, safe_modes: unknown }
  for start in reverse 0..shift_minutes {
    invariant look_ahead(best)
    invariant every flight: Flight {
      if obeys(flight, schedule) and forecast.foretells(flight) {
        all_bound(best, schedule, flight, start)
      }
    }

    after_firing = if schedule.openings[start].freedom == :cannot_fire {
      Rank {}
    } else {
      best_way(forecast.after.firings[start], schedule, best)
    }

    after_safe_mode = best_way(forecast.after.safe_modes[start], schedule, best)
    spec before = best
    best.firings[start] = after_firing
    best.safe_modes[start] = after_safe_mode
    prove every flight: Flight {
      if obeys(flight, schedule) and forecast.foretells(flight) {
        all_bound(best, schedule, flight, start)
      }
    } by {
      one_more_bounds(before, best, forecast, schedule, flight, start)
    }
  }

  best_way(forecast.first, schedule, best)
}

// A coast ends in a firing, or else runs its course.
fn best_way(coast: Coast, schedule: Schedule, best: ByUnloading<Rank>) -> Rank {
  proved require look_ahead(best)
  require 0 <= coast.span.start <= coast.span.end <= shift_minutes
  claim every start in result.starts { start >= coast.span.start }
  claim is_best_from(result, coast, schedule, best, coast.span.start)

  limit = coast.span.end
  var way = Rank {}
  if limit < shift_minutes {
    spoiled = spoiled_by(Kind.safe_mode.span(limit), schedule.observations)
    prove spoiled == overlapping(schedule.observations, limit, end_of(:safe_mode, limit))
    way = by_way_of(coast, :safe_mode, limit, spoiled, best.safe_modes[limit])
  }

  proof is_best_at_the_end(way, coast, schedule, best)
  for start in reverse coast.span.start..limit {
    invariant every later in way.starts { later >= start }
    invariant is_best_from(way, coast, schedule, best, start)

    opening = schedule.openings[start]
    if opening.freedom == :cannot_fire {
      proof is_best_a_minute_sooner(way, way, coast, schedule, best, start)
      continue
    }

    firing = by_way_of(coast, :firing, start, opening.spoiled, best.firings[start])
    proof is_best_a_minute_sooner(way, firing, coast, schedule, best, start)
    if opening.freedom == :must_fire or firing < way { way = firing }
  }

  way
}

// An observation that began before the coast was lost to the unloading before it.
fn by_way_of(coast: Coast, kind: Kind, start: Int, spoiled: [Observation], rest: Rank) -> Rank {
  claim goes_by_way_of(result, coast, kind, start, spoiled, rest)

  Rank {
    safe_modes: rest.safe_modes + Int(kind == :safe_mode),
    protected_lost: rest.protected_lost
      + spoiled.count(it => it.span.start >= coast.span.start and it.came_protected),
    lost: rest.lost + spoiled.count(it => it.span.start >= coast.span.start),
    fuel: rest.fuel + coast.fuel(kind, start),
    firings: rest.firings + Int(kind == :firing),
    starts: if kind == :firing { [start] + rest.starts } else { rest.starts },
  }
}
