// How a flight's standing follows from its standing a little later.
part of rank

proof fn none_begin(flight: Flight, kind: Kind, start: Int, end: Int) {
  require 0 <= start <= end <= shift_minutes
  require every minute in start..end { begun(flight, minute) is none }
  decreases end - start
  claim starts_from(flight, kind, start) == starts_from(flight, kind, end)

  if start < end { none_begin(flight, kind, start + 1, end) }
}

pub spec fn overlapping(observations: [Observation], start: Int, end: Int) -> [Observation] {
  observations.filter(it => start < it.span.end and it.span.start < end)
}

// Each loss is put down to the first unloading that touches it, and so is counted once.
proof fn losses_add_up(
  observations: [Observation],
  flight: Flight,
  since: Int,
  start: Int,
  end: Int,
) {
  require 0 <= since <= start < end <= shift_minutes
  require every it in observations {
    if since <= it.span.start < end { is_lost(it, flight) == (start < it.span.end) }
  }

  claim observations.count(it => it.span.start >= since and is_lost(it, flight))
    == overlapping(observations, start, end).count(it => it.span.start >= since)
      + observations.count(it => it.span.start >= end and is_lost(it, flight))
  claim observations.count(
    it => it.span.start >= since and it.came_protected and is_lost(it, flight)
  )
    == overlapping(observations, start, end)
        .count(it => it.span.start >= since and it.came_protected)
      + observations.count(it => it.span.start >= end and it.came_protected and is_lost(it, flight))
}

// What an unloading adds to the standing of all that comes after it.
pub spec fn with_unloading(
  rest: Standing,
  kind: Kind,
  start: Int,
  since: Int,
  spoiled: [Observation],
  fuel: Grams,
) -> Standing {
  (
    rest.0 + Int(kind == :safe_mode),
    rest.1 + spoiled.count(it => it.span.start >= since and it.came_protected),
    rest.2 + spoiled.count(it => it.span.start >= since),
    rest.3 + times(kind, fuel.units),
    rest.4 + Int(kind == :firing),
    if kind == :firing { [start] + rest.5 } else { rest.5 },
  )
}

pub proof fn unloading_adds_up(
  observations: [Observation],
  flight: Flight,
  since: Int,
  kind: Kind,
  start: Int,
  fuel: Grams,
) {
  require 0 <= since <= start < shift_minutes and is_steady(flight, since, start)
  require begun(flight, start) == kind and goes_as_foretold(flight, start, kind == :safe_mode, fuel)

  spec end = end_of(kind, start)
  claim standing_from(observations, flight, since, start) == with_unloading(
    standing_from(observations, flight, end, end),
    kind,
    start,
    since,
    overlapping(observations, start, end),
    fuel,
  )

  none_begin(flight, :firing, start + 1, end)
  none_begin(flight, :safe_mode, start + 1, end)

  losses_add_up(observations, flight, since, start, end)
}

proof fn counts_alike(observations: [Observation], flown: Flight) {
  require every it in observations {
    it.span.start >= 0 and is_lost(it, flown) == (outcome(it, flown) != :kept)
  }

  claim observations.count(it => it.span.start >= 0 and is_lost(it, flown))
    == observations.size - observations.count(it => outcome(it, flown) == :kept)
  claim observations.count(it => it.span.start >= 0 and it.came_protected and is_lost(it, flown))
    == observations.count(it => it.came_protected and outcome(it, flown) != :kept)
}
