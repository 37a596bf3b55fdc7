// Why the search finds the plan that ranks first. Each way that it works out is no worse than any
// flight from the same place, and is just what a flight comes to if it fires where the way does.
part of planner

// The flight fires wherever it must, unless it's in safe mode, and nowhere that it can't.
spec fn obeys(flight: Flight, schedule: Schedule) -> Bool {
  opaque
  every minute in 0..shift_minutes {
    (begun(flight, minute) != :firing or schedule.openings[minute].freedom != :cannot_fire)
      and (flight.samples[minute].mode != :steady
        or schedule.openings[minute].freedom != :must_fire)
  }
}

// Wherever it has the choice, from this minute on, the flight fires at just these starts.
spec fn chooses(flight: Flight, schedule: Schedule, starts: [Int], from: Int) -> Bool {
  opaque

  require 0 <= from

  every minute in from..shift_minutes {
    if schedule.openings[minute].freedom == :may_fire {
      if starts.has(minute) {
        flight.samples[minute].mode != :steady
      } else {
        begun(flight, minute) != :firing
      }
    }
  }
}

// From this minute on, the flight does no better than the way, and just as well if it follows it.
spec fn bounds(way: Rank, schedule: Schedule, flight: Flight, since: Int, minute: Int) -> Bool {
  opaque

  require 0 <= minute <= shift_minutes

  flown = standing_from(schedule.observations, flight, since, minute)
  way.standing() <= flown
    and (not chooses(flight, schedule, way.starts, minute) or way.standing() == flown)
}

// That's so of the way on from each unloading that the flight begins, from this minute on.
spec fn all_bound(best: ByUnloading<Rank>, schedule: Schedule, flight: Flight, from: Int) -> Bool {
  require 0 <= from

  best.firings.size == shift_minutes
    and best.safe_modes.size == shift_minutes
    and every start in from..shift_minutes {
      match begun(flight, start) {
        none => true
        some(:firing) => bounds(
          best.firings[start],
          schedule,
          flight,
          end_of(:firing, start),
          end_of(:firing, start),
        )
        some(:safe_mode) => bounds(
          best.safe_modes[start],
          schedule,
          flight,
          end_of(:safe_mode, start),
          end_of(:safe_mode, start),
        )
      }
    }
}

// What follows an unloading only fires after it.
spec fn look_ahead(best: ByUnloading<Rank>) -> Bool {
  best.firings.size == shift_minutes
    and best.safe_modes.size == shift_minutes
    and (every start, way in best.firings {
      every later in way.starts { later > start }
    })
    and every start, way in best.safe_modes {
      every later in way.starts { later > start }
    }
}

spec fn goes_by_way_of(
  way: Rank,
  coast: Coast,
  kind: Kind,
  start: Int,
  spoiled: [Observation],
  rest: Rank,
) -> Bool {
  0 <= start - coast.span.start < coast.fuels.size
    and way.standing() == with_unloading(
      rest.standing(),
      kind,
      start,
      coast.span.start,
      spoiled,
      coast.fuels[start - coast.span.start],
    )
}

// The flight is still on this coast as the minute begins.
spec fn reaches(
  flight: Flight,
  coast: Coast,
  schedule: Schedule,
  best: ByUnloading<Rank>,
  minute: Int,
) -> Bool {
  require 0 <= coast.span.start and minute <= shift_minutes

  obeys(flight, schedule)
    and coast.foretells(flight)
    and all_bound(best, schedule, flight, coast.span.start)
    and is_steady(flight, coast.span.start, minute)
}

// The way bounds every flight that gets this far along the coast.
spec fn is_best_from(
  way: Rank,
  coast: Coast,
  schedule: Schedule,
  best: ByUnloading<Rank>,
  minute: Int,
) -> Bool {
  opaque

  require 0 <= coast.span.start <= minute <= shift_minutes

  every flight: Flight {
    if reaches(flight, coast, schedule, best, minute) {
      bounds(way, schedule, flight, coast.span.start, minute)
    }
  }
}

proof fn bounds_an_unloading(
  way: Rank,
  rest: Rank,
  coast: Coast,
  kind: Kind,
  start: Int,
  schedule: Schedule,
  flight: Flight,
) {
  spec since = coast.span.start
  spec end = end_of(kind, start)

  require 0 <= since <= start < shift_minutes
    and is_steady(flight, since, start)
    and begun(flight, start) == kind
  require goes_by_way_of(
    way,
    coast,
    kind,
    start,
    overlapping(schedule.observations, start, end),
    rest,
  )
  require goes_as_foretold(flight, start, kind == :safe_mode, coast.fuels[start - since])
  require bounds(rest, schedule, flight, end, end)

  claim bounds(way, schedule, flight, since, start)

  unfold bounds(rest, schedule, flight, end, end)
  rank.unloading_adds_up(
    schedule.observations,
    flight,
    since,
    kind,
    start,
    coast.fuels[start - since],
  )
}

proof fn is_best_at_the_end(way: Rank, coast: Coast, schedule: Schedule, best: ByUnloading<Rank>) {
  spec limit = coast.span.end

  require 0 <= coast.span.start <= limit <= shift_minutes and best.safe_modes.size == shift_minutes
  require if limit == shift_minutes {
    way == Rank {}
  } else {
    goes_by_way_of(
      way,
      coast,
      :safe_mode,
      limit,
      overlapping(schedule.observations, limit, end_of(:safe_mode, limit)),
      best.safe_modes[limit],
    )
  }

  claim is_best_from(way, coast, schedule, best, limit)

  prove every flight: Flight {
    if reaches(flight, coast, schedule, best, limit) {
      bounds(way, schedule, flight, coast.span.start, limit)
    }
  } by {
    if limit < shift_minutes {
      bounds_an_unloading(way, best.safe_modes[limit], coast, :safe_mode, limit, schedule, flight)
    }
  }
}

spec fn choice(waiting: Rank, firing: Rank, freedom: Freedom) -> Rank {
  match freedom {
    :must_fire => firing
    :cannot_fire => waiting
    :may_fire => if firing.standing() < waiting.standing() { firing } else { waiting }
  }
}

proof fn bounds_one_that_fires(
  waiting: Rank,
  firing: Rank,
  schedule: Schedule,
  flight: Flight,
  since: Int,
  start: Int,
) {
  require 0 <= start < shift_minutes

  spec way = choice(waiting, firing, schedule.openings[start].freedom)

  require not waiting.starts.has(start)
  require begun(flight, start) == :firing and schedule.openings[start].freedom != :cannot_fire
  require bounds(firing, schedule, flight, since, start)

  claim bounds(way, schedule, flight, since, start)
}

// A flight either fires in this minute or waits, and the better of the two ways bounds both.
proof fn is_best_a_minute_sooner(
  waiting: Rank,
  firing: Rank,
  coast: Coast,
  schedule: Schedule,
  best: ByUnloading<Rank>,
  start: Int,
) {
  spec since = coast.span.start

  require 0 <= since <= start < coast.span.end <= shift_minutes
    and best.firings.size == shift_minutes

  require is_best_from(waiting, coast, schedule, best, start + 1) and not waiting.starts.has(start)

  spec way = choice(waiting, firing, schedule.openings[start].freedom)

  require schedule.openings[start].freedom == :cannot_fire
    or goes_by_way_of(
      firing,
      coast,
      :firing,
      start,
      overlapping(schedule.observations, start, end_of(:firing, start)),
      best.firings[start],
    )

  claim is_best_from(way, coast, schedule, best, start)

  prove every flight: Flight {
    if reaches(flight, coast, schedule, best, start) { bounds(way, schedule, flight, since, start) }
  } by {
    if begun(flight, start) == :firing {
      bounds_an_unloading(firing, best.firings[start], coast, :firing, start, schedule, flight)
      bounds_one_that_fires(waiting, firing, schedule, flight, since, start)
    }
  }
}

proof fn one_more_bounds(
  before: ByUnloading<Rank>,
  best: ByUnloading<Rank>,
  forecast: Forecast,
  schedule: Schedule,
  flight: Flight,
  start: Int,
) {
  require 0 <= start < shift_minutes
  require obeys(flight, schedule)
    and forecast.foretells(flight)
    and all_bound(before, schedule, flight, start + 1)
  require best.firings.size == shift_minutes and best.safe_modes.size == shift_minutes
  require every later in start + 1..shift_minutes {
    best.firings[later] == before.firings[later]
      and best.safe_modes[later] == before.safe_modes[later]
  }

  require schedule.openings[start].freedom == :cannot_fire
    or is_best_from(
      best.firings[start],
      forecast.after.firings[start],
      schedule,
      before,
      end_of(:firing, start),
    )
  require is_best_from(
    best.safe_modes[start],
    forecast.after.safe_modes[start],
    schedule,
    before,
    end_of(:safe_mode, start),
  )
  claim all_bound(best, schedule, flight, start)
}

// A start is only ruled out by the past, the end of the shift, a firing or a protected observation.
spec fn Opening.is_right_for(self, kept: Plan, now: Int, start: Int) -> Bool {
  match @freedom {
    :must_fire => kept.firings.has(start)
    :may_fire => start >= now
    :cannot_fire => not kept.firings.has(start)
      and (start < now
        or start > shift_minutes - firing_minutes
        or (any other in kept.firings { (other - start).abs() < firing_minutes })
        or any it in kept.mission.observations {
          it.is_protected and start < it.span.end and it.span.start < start + firing_minutes
        })
  }
}

// No plan ranks above this, and one that fires at its starts comes to just this.
spec fn is_least(least: Rank, plan: Plan, now: Int) -> Bool {
  opaque
  every rival: Plan {
    every flown: Flight {
      if are_alternatives(rival, plan, now) and is_flight_of(rival, flown) {
        is_no_worse(least, rival, flown, now)
      }
    }
  }
}

spec fn is_no_worse(least: Rank, rival: Plan, flown: Flight, now: Int) -> Bool {
  least.standing() <= standing(rival.mission, flown)
    and if every minute in now..shift_minutes {
      rival.firings.has(minute) == least.starts.has(minute)
    } {
      least.standing() == standing(rival.mission, flown)
    } else {
      true
    }
}

proof fn leaves_room(it: Opening, kept: Plan, rival: Plan, now: Int, start: Int) {
  require it.is_right_for(kept, now, start) and are_alternatives(rival, kept, now)
  require every flown in kept.firings { flown < now }
  claim if it.freedom == :must_fire { rival.firings.has(start) }
  claim if it.freedom == :cannot_fire { not rival.firings.has(start) }

  prove every flown in kept.firings { rival.firings.has(flown) }
}

proof fn every_plan_obeys(
  rival: Plan,
  flown: Flight,
  kept: Plan,
  schedule: Schedule,
  starts: [Int],
  now: Int,
) {
  require every start, it in schedule.openings { it.is_right_for(kept, now, start) }
  require every start in kept.firings { start < now }
  require are_alternatives(rival, kept, now) and is_flight_of(rival, flown)
  claim obeys(flown, schedule)
  claim if every minute in now..shift_minutes { rival.firings.has(minute) == starts.has(minute) } {
    chooses(flown, schedule, starts, 0)
  }

  flight.is_as_planned(rival, flown)
  prove every start in 0..shift_minutes {
    match schedule.openings[start].freedom {
      :must_fire => rival.firings.has(start)
      :cannot_fire => not rival.firings.has(start)
      :may_fire => start >= now
    }
  } by {
    leaves_room(schedule.openings[start], kept, rival, now, start)
  }
}

proof fn covers_every_plan(
  least: Rank,
  forecast: Forecast,
  plan: Plan,
  kept: Plan,
  schedule: Schedule,
  now: Int,
) {
  require forecast.is_for(plan) and (plan.failure is not some(failure) or failure.minute <= now)
  require schedule.observations == plan.mission.observations
  require are_alternatives(kept, plan, now) and every start in kept.firings { start < now }
  require every start, it in schedule.openings { it.is_right_for(kept, now, start) }
  require every flown: Flight {
    if obeys(flown, schedule) and forecast.foretells(flown) { bounds(least, schedule, flown, 0, 0) }
  }

  claim is_least(least, plan, now)

  prove every rival: Plan {
    every flown: Flight {
      if are_alternatives(rival, plan, now) and is_flight_of(rival, flown) {
        is_no_worse(least, rival, flown, now)
      }
    }
  } by {
    every_plan_obeys(rival, flown, kept, schedule, least.starts, now)
  }
}

proof fn least_ranks_first(least: Rank, plan: Plan, chosen: Plan, now: Int) {
  require is_least(least, plan, now) and are_alternatives(chosen, plan, now)
  require every minute in now..shift_minutes {
    chosen.firings.has(minute) == least.starts.has(minute)
  }

  claim ranks_first(chosen, now) and flies_them_all(chosen, now)

  unfold is_least(least, plan, now)

  prove every start in chosen.firings { start < now or least.starts.has(start) }
}
