// The console's advice: when to fire before the next limit, or that there's no time to.
import ./flight { Flight, fly_with_firing, is_steady }
import ./plan { Plan, firing_minutes, firing_span }
import ./timing { shift_minutes }
import ./unloading { spoiled_by }
import ./wheels { limit_rpm }

// The console aims to fire as the fastest wheel passes this speed.
pub const caution_rpm = 4800

// It will fire this many minutes away from its aim to save a routine picture.
const minutes_for_a_picture = 45

// `limit` is the minute at which a wheel will reach its limit, unless something is done.
pub type Advice =
  | clear
  | fire(limit: Int, start: Int)
  | all_skipped(limit: Int)
  | no_gap(limit: Int)

// A firing can only help if it starts before the limit. It's no use before an earlier unloading
// either, since that one leaves the wheels empty anyway.
pub spec fn is_gap(plan: Plan, flight: Flight, now: Int, limit: Int, start: Int) -> Bool {
  now <= start < limit and plan.has_room(start) and is_steady(flight, start, limit)
}

pub spec fn has_no_gap(plan: Plan, flight: Flight, now: Int, limit: Int) -> Bool {
  every start in now..limit { not is_gap(plan, flight, now, limit, start) }
}

spec fn is_preferred(plan: Plan, aim: Int, start: Int, other: Int) -> Bool {
  cost(plan, start, aim) < cost(plan, other, aim)
    or (cost(plan, start, aim) == cost(plan, other, aim) and start <= other)
}

// `skipped` has the starts that the trainee has turned down.
pub fn advise(plan: Plan, flight: Flight, now: Int, skipped: Set<Int>) -> Advice {
  require now >= 0

  // The console is only quiet when no limit is coming, and it speaks of the first that is.
  claim result.limit() == flight.next_limit(now)

  claim match result {
    :clear => true
    :fire(limit, start) => is_gap(plan, flight, now, limit, start) and not skipped.has(start)
    :all_skipped(limit) => (any start in now..limit { is_gap(plan, flight, now, limit, start) })
      and every start in now..limit {
        skipped.has(start) or not is_gap(plan, flight, now, limit, start)
      }
    :no_gap(limit) => has_no_gap(plan, flight, now, limit)
  }

  // Of the gaps that haven't been skipped, it picks the cheapest, and the earliest of those.
  claim if result is :fire(limit, start) {
    every other in now..limit {
      if is_gap(plan, flight, now, limit, other) and not skipped.has(other) {
        is_preferred(plan, caution_minute(flight, limit), start, other)
      }
    }
  }

  limit = flight.next_limit(now) else return :clear
  starts = gaps(plan, flight, now, limit)
  if starts.is_empty() { return :no_gap(limit) }

  aim = caution_minute(flight, limit)
  best = starts.filter(start => not skipped.has(start)).min_by(start => cost(plan, start, aim))
  :fire(limit, best else return :all_skipped(limit))
}

pub fn Advice.limit(self) -> Int? {
  match self {
    :clear => none
    :fire(limit, _) | :all_skipped(limit) | :no_gap(limit) => limit
  }
}

// What a firing does about the limit that it's proposed for. A late one can let a wheel touch its
// limit at some minute, with no safe mode. One on nearly empty wheels may not put the limit off.
pub type Relief = heads_off | touches_limit(minute: Int) | too_early

// `preview` is the flight with the firing in it.
pub fn relief(preview: Flight, start: Int, limit: Int) -> Relief {
  require 0 <= start < limit < shift_minutes and start + firing_minutes <= shift_minutes
  claim (result == :too_early)
    == any minute in start..limit + 1 { preview.samples[minute].mode == :safe(minute) }

  // The limit is only said to be headed off if no wheel reaches it, by then or during the firing.
  claim if result == :heads_off {
    every minute in start..max(limit + 1, start + firing_minutes) {
      preview.samples[minute].craft.speeds.peak() < limit_rpm
    }
  }

  claim if result is :touches_limit(minute) {
    start <= minute < max(limit + 1, start + firing_minutes)
      and preview.samples[minute].craft.speeds.peak() == limit_rpm
  }

  if preview.next_limit(start) is some(next) and next <= limit { return :too_early }
  for minute in start..max(limit + 1, start + firing_minutes) {
    if preview.at(minute).craft.is_at_limit() { return :touches_limit(minute) }
  }

  :heads_off
}

// Whether a firing in some gap would put the limit off. Each try is a whole flight, so the latest
// gap, which is the likeliest, goes first.
pub fn can_be_put_off(plan: Plan, flight: Flight, now: Int, limit: Int) -> Bool {
  require now >= 0 and 0 <= limit < shift_minutes
  claim result == any start in now..limit {
    is_gap(plan, flight, now, limit, start)
      and relief(fly_with_firing(plan, start), start, limit) != :too_early
  }

  gaps(plan, flight, now, limit)
    .reversed()
    .any(start => relief(fly_with_firing(plan, start), start, limit) != :too_early)
}

// The minutes at which a firing could start before the limit.
pub fn gaps(plan: Plan, flight: Flight, now: Int, limit: Int) -> List<Int> {
  require 0 <= limit <= shift_minutes
  claim every start in result { is_gap(plan, flight, now, limit, start) }
  claim every start in now..limit {
    result.has(start) or not is_gap(plan, flight, now, limit, start)
  }

  claim every i, earlier in result {
    every j, later in result { j <= i or earlier < later }
  }

  var starts = List<Int>()
  for start in max(now, steady_since(flight, limit))..limit {
    if plan.has_room(start) { starts.push(start) }
  }

  starts
}

// When the last unloading before this minute ended, or 0 if there was none.
fn steady_since(flight: Flight, end: Int) -> Int {
  require 0 <= end <= shift_minutes
  claim 0 <= result <= end
  claim every minute in result..end { flight.samples[minute].mode == :steady }
  claim result == 0 or flight.samples[result - 1].mode != :steady

  for minute in reverse 0..end {
    if flight.samples[minute].mode != :steady { return minute + 1 }
  }

  0
}

// This doesn't depend on the time now, so a proposal stays put as the clock runs toward it.
fn caution_minute(flight: Flight, limit: Int) -> Int {
  for minute in steady_since(flight, limit)..limit {
    if flight.at(minute).craft.speeds.peak() >= caution_rpm { return minute }
  }

  limit
}

// Being late counts double, since it eats into the margin.
fn cost(plan: Plan, start: Int, aim: Int) -> Int {
  distance = if start > aim { 2 * (start - aim) } else { aim - start }
  distance + minutes_for_a_picture * spoiled_by(firing_span(start), plan.mission.observations).size
}

// The ways to open a gap before the limit, each of which has the indexes of the observations to
// unprotect. A way takes more than one only if no single one would do.
pub fn ways_to_make_room(plan: Plan, flight: Flight, now: Int, limit: Int) -> List<List<Int>> {
  require now >= 0 and 0 <= limit <= shift_minutes
  claim every way in result {
    not way.is_empty() and makes_room(plan, flight, now, limit, way)
  }

  // Wherever protection is all that's in the way of a firing, that's offered, or something shorter.
  claim every start in now..limit {
    needed = blockers(plan, start)
    if is_steady(flight, start, limit) and plan.is_free(start) and not needed.is_empty() {
      (result.has(needed) or any way in result { way.size < needed.size })
        and every way in result { way.size <= needed.size }
    }
  }

  var ways = List<List<Int>>()
  earliest = max(now, steady_since(flight, limit))
  for start in earliest..limit {
    invariant every way in ways {
      not way.is_empty() and makes_room(plan, flight, now, limit, way)
    }

    invariant every past in earliest..start {
      ways.has(blockers(plan, past)) or blockers(plan, past).is_empty() or not plan.is_free(past)
    }

    way = blockers(plan, start)
    if plan.is_free(start) and not way.is_empty() and not ways.has(way) { ways.push(way) }
  }

  shortest = ways.min_by(way => way.size) else return []
  ways.filter(way => way.size == shortest.size)
}

// The indexes of the protected observations that a firing would overlap.
fn blockers(plan: Plan, start: Int) -> List<Int> {
  claim every index, it in plan.mission.observations {
    result.has(index)
      == (it.is_protected and start < it.span.end and it.span.start < start + firing_minutes)
  }

  var found = List<Int>()
  for index, observation in plan.mission.observations {
    invariant every i in found { i < index }

    if observation.is_protected and observation.span.overlaps(firing_span(start)) {
      found.push(index)
    }
  }

  found
}

// There would be a gap if the observations at these indexes weren't protected.
spec fn makes_room(plan: Plan, flight: Flight, now: Int, limit: Int, given_up: [Int]) -> Bool {
  any start in now..limit {
    is_steady(flight, start, limit)
      and start + firing_minutes <= shift_minutes
      and (every other in plan.firings { (other - start).abs() >= firing_minutes })
      and every index, it in plan.mission.observations {
        given_up.has(index)
          or not it.is_protected
          or start + firing_minutes <= it.span.start
          or it.span.end <= start
      }
  }
}
