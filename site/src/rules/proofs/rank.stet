// How a flight's standing follows from its standing a little later.
part of rank

pub proof fn ends_at_nothing(observations: [Observation], flight: Flight, since: Int) {
  require 0 <= since <= shift_minutes and is_steady(flight, since, shift_minutes)
  claim standing_from(observations, flight, since, shift_minutes) == Rank {}.standing()

  unfold standing_from(observations, flight, since, shift_minutes)
  prove every it in observations { it.span.start < since or not is_lost(it, flight) }
}

pub proof fn waiting_is_free(
  observations: [Observation],
  flight: Flight,
  since: Int,
  minute: Int,
  fuel: Grams,
) {
  require 0 <= minute < shift_minutes and goes_as_foretold(flight, minute, false, fuel)
  require begun(flight, minute) != :firing
  claim flight.samples[minute].mode == :steady
  claim standing_from(observations, flight, since, minute)
    == standing_from(observations, flight, since, minute + 1)

  unfold goes_as_foretold(flight, minute, false, fuel)
  unfold standing_from(observations, flight, since, minute)
  unfold standing_from(observations, flight, since, minute + 1)
}

proof fn none_begin(flight: Flight, kind: Kind, start: Int, end: Int) {
  require 0 <= start <= end <= shift_minutes
  require every minute in start..end { begun(flight, minute) is none }
  decreases end - start
  claim starts_from(flight, kind, start) == starts_from(flight, kind, end)

  if start < end { none_begin(flight, kind, start + 1, end) }
}

pub spec fn overlapping(observations: [Observation], start: Int, end: Int) -> [Observation] {
  observations.filter(it => start < it.span.end and it.span.start < end)
}

proof fn is_lost_to(it: Observation, flight: Flight, since: Int, start: Int, end: Int) {
  require 0 <= since <= start < end <= shift_minutes and is_steady(flight, since, start)
  require every minute in start..end { flight.samples[minute].mode != :steady }
  claim if since <= it.span.start < end { is_lost(it, flight) == (start < it.span.end) }

  if it.span.start < end and start < it.span.end {
    prove flight.samples[max(start, it.span.start)].mode != :steady
  }
}

// Each loss is put down to the first unloading that touches it, and so is counted once.
proof fn losses_add_up(
  observations: [Observation],
  flight: Flight,
  since: Int,
  start: Int,
  end: Int,
) {
  require 0 <= since <= start < end <= shift_minutes
  require every it in observations {
    if since <= it.span.start < end { is_lost(it, flight) == (start < it.span.end) }
  }

  claim observations.count(it => it.span.start >= since and is_lost(it, flight))
    == overlapping(observations, start, end).count(it => it.span.start >= since)
      + observations.count(it => it.span.start >= end and is_lost(it, flight))
  claim observations.count(
    it => it.span.start >= since and it.came_protected and is_lost(it, flight)
  )
    == overlapping(observations, start, end)
        .count(it => it.span.start >= since and it.came_protected)
      + observations.count(it => it.span.start >= end and it.came_protected and is_lost(it, flight))
}

// What an unloading adds to the standing of all that comes after it.
pub spec fn with_unloading(
  rest: Standing,
  kind: Kind,
  start: Int,
  since: Int,
  spoiled: [Observation],
  fuel: Grams,
) -> Standing {
  (
    rest.0 + Int(kind == :safe_mode),
    rest.1 + spoiled.count(it => it.span.start >= since and it.came_protected),
    rest.2 + spoiled.count(it => it.span.start >= since),
    rest.3 + times(kind, fuel.units),
    rest.4 + Int(kind == :firing),
    if kind == :firing { [start] + rest.5 } else { rest.5 },
  )
}

pub proof fn unloading_adds_up(
  observations: [Observation],
  flight: Flight,
  since: Int,
  kind: Kind,
  start: Int,
  fuel: Grams,
) {
  require 0 <= since <= start < shift_minutes and is_steady(flight, since, start)
  require begun(flight, start) == kind and goes_as_foretold(flight, start, kind == :safe_mode, fuel)

  spec end = end_of(kind, start)
  claim standing_from(observations, flight, since, start) == with_unloading(
    standing_from(observations, flight, end, end),
    kind,
    start,
    since,
    overlapping(observations, start, end),
    fuel,
  )

  unfold goes_as_foretold(flight, start, kind == :safe_mode, fuel)
  none_begin(flight, :firing, start + 1, end)
  none_begin(flight, :safe_mode, start + 1, end)
  prove every it in observations {
    if since <= it.span.start < end { is_lost(it, flight) == (start < it.span.end) }
  } by {
    is_lost_to(it, flight, since, start, end)
  }

  losses_add_up(observations, flight, since, start, end)
  unfold standing_from(observations, flight, since, start)
  unfold standing_from(observations, flight, end, end)
}

proof fn counts_alike(observations: [Observation], flown: Flight) {
  require every it in observations {
    it.span.start >= 0 and is_lost(it, flown) == (outcome(it, flown) != :kept)
  }

  claim observations.count(it => it.span.start >= 0 and is_lost(it, flown))
    == observations.size - observations.count(it => outcome(it, flown) == :kept)
  claim observations.count(it => it.span.start >= 0 and it.came_protected and is_lost(it, flown))
    == observations.count(it => it.came_protected and outcome(it, flown) != :kept)
}

pub proof fn lists_what_is_flown(mission: Mission, flown: Flight) {
  claim every start in standing(mission, flown).5 {
    0 <= start < shift_minutes and begun(flown, start) == :firing
  }

  unfold standing_from(mission.observations, flown, 0, 0)
}
