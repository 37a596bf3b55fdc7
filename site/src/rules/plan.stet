// Everything that the trainee has decided: when to fire, what to protect, and which wheel to fail.
import ./mission { Mission, Observation }
import ./timing { Span, shift_minutes }
import ./wheels { Wheel }

// A firing is a burn, and then a wait for the craft to stop shaking.
pub const firing_minutes = 10

pub fn firing_span(start: Int) -> Span { Span { start, end: start + firing_minutes } }

pub data Failure { wheel: Wheel, minute: Int }

// `firings` has the minutes at which they start, in the order that they were added.
pub type Plan {
  pub readonly mission: Mission,
  pub readonly firings: List<Int> = [],
  pub readonly failure: Failure? = none,
}
  // No firing overlaps a protected observation, whatever is done to the plan.
  claim every start in @firings {
    every observation in @mission.observations {
      not observation.is_protected
        or start + firing_minutes <= observation.span.start
        or observation.span.end <= start
    }
  }
  claim every start in @firings { 0 <= start <= shift_minutes - firing_minutes }
  claim every i, a in @firings {
    every j, b in @firings { i == j or a + firing_minutes <= b or b + firing_minutes <= a }
  }

pub fn Plan.new(mission: Mission) -> Plan {
  claim result.mission == mission and result.firings.is_empty() and result.failure is none

  Plan { mission }
}

// Every observation is protected or not as it was, and the same wheel fails at the same time.
pub spec fn differs_only_in_firings(after: Plan, before: Plan) -> Bool {
  after.mission == before.mission and after.failure == before.failure
}

// Whether a firing could start then. `moving` is the index of a firing that would get out of its
// way.
pub fn Plan.has_room(self, start: Int, moving: Int? = none) -> Bool {
  spec end = start + firing_minutes
  spec is_alone = every i, other in @firings {
    moving == i or end <= other or other + firing_minutes <= start
  }

  spec is_allowed = every it in @mission.observations {
    not it.is_protected or end <= it.span.start or it.span.end <= start
  }

  claim result == (0 <= start and end <= shift_minutes and is_alone and is_allowed)

  @is_free(start, moving: moving)
    and not @mission.observations.any(
      it => it.is_protected and it.span.overlaps(firing_span(start))
    )
}

// Whether there would be room if nothing were protected.
pub fn Plan.is_free(self, start: Int, moving: Int? = none) -> Bool {
  claim result
    == (0 <= start <= shift_minutes - firing_minutes
      and every i, other in @firings { moving == i or (other - start).abs() >= firing_minutes })

  if not (0 <= start <= shift_minutes - firing_minutes) { return false }
  for i, other in @firings {
    if moving != i and firing_span(other).overlaps(firing_span(start)) { return false }
  }

  true
}

// Each change below returns false, and does nothing, if it's refused. None reaches into the past.
pub fn Plan.add(edit self, start: Int, now: Int) -> Bool {
  claim result == (start >= now and old @has_room(start))
  claim @firings == if result { old @firings + [start] } else { old @firings }
  claim differs_only_in_firings(self, old self)

  if start < now or not @has_room(start) { return false }
  @firings.push(start)
  true
}

pub fn Plan.move(edit self, index: Int, start: Int, now: Int) -> Bool {
  claim result
    == (old @can_change(index, now) and start >= now and old @has_room(start, moving: index))
  claim @firings.size == old @firings.size
  claim every i, before in old @firings {
    @firings[i] == if result and i == index { start } else { before }
  }

  claim differs_only_in_firings(self, old self)

  if not @can_change(index, now) or start < now or not @has_room(start, moving: index) {
    return false
  }

  @firings[index] = start
  true
}

pub fn Plan.cancel(edit self, index: Int, now: Int) -> Bool {
  claim result == old @can_change(index, now)
  claim @firings
    == if result { old @firings[..index] + old @firings[index + 1..] } else { old @firings }
  claim differs_only_in_firings(self, old self)

  if not @can_change(index, now) { return false }
  _ = @firings.remove(index)
  true
}

// Cancels every firing that still can be.
pub fn Plan.cancel_from(edit self, now: Int) {
  claim @firings == (old @firings).filter(start => start < now)
  claim differs_only_in_firings(self, old self)

  @firings = @firings.filter(start => start < now)
}

// The two differ in nothing but firings that could still be canceled.
pub spec fn are_alternatives(a: Plan, b: Plan, now: Int) -> Bool {
  differs_only_in_firings(a, b)
    and every minute in 0..now { a.firings.has(minute) == b.firings.has(minute) }
}

pub fn Plan.is_alternative_to(self, other: Plan, now: Int) -> Bool {
  claim result == are_alternatives(self, other, now)

  @mission == other.mission
    and @failure == other.failure
    and @firings.all(start => start >= now or other.firings.has(start))
    and other.firings.all(start => start >= now or @firings.has(start))
}

// A firing can be moved or canceled until it has begun.
pub fn Plan.can_change(self, index: Int, now: Int) -> Bool {
  claim result == (0 <= index < @firings.size and @firings[index] >= now)

  @firings.get(index) is some(start) and start >= now
}

// An observation can't be changed once it has ended, or protected while a firing overlaps it.
pub spec fn Plan.can_set_protected(self, index: Int, is_protected: Bool, now: Int) -> Bool {
  observation = @mission.observations.get(index) else return false
  span = observation.span
  is_clear = every start in @firings { start + firing_minutes <= span.start or span.end <= start }
  now < span.end and (is_clear or not is_protected)
}

// Nothing is different but the protection of the observation at `index`.
pub spec fn differs_only_in_protection(
  after: Plan,
  before: Plan,
  index: Int,
  is_protected: Bool,
) -> Bool {
  after.firings == before.firings
    and after.failure == before.failure
    and Mission { ..after.mission, observations: before.mission.observations } == before.mission
    and after.mission.observations.size == before.mission.observations.size
    and every i, it in before.mission.observations {
      after.mission.observations[i]
        == if i == index { Observation { ..it, is_protected } } else { it }
    }
}

pub fn Plan.set_protected(edit self, index: Int, is_protected: Bool, now: Int) -> Bool {
  claim result == old @can_set_protected(index, is_protected, now)
  claim if result {
    differs_only_in_protection(self, old self, index, is_protected)
  } else {
    self == old self
  }

  span = (@mission.observations.get(index) else return false).span
  if span.end <= now { return false }
  if is_protected and @firings.any(start => firing_span(start).overlaps(span)) { return false }
  @mission.observations[index].is_protected = is_protected
  true
}

// Only one wheel can fail, since two can't point the craft.
pub fn Plan.fail_wheel(edit self, wheel: Wheel, now: Int) -> Bool {
  claim result == (old @failure is none)
  claim @failure == if result { Failure { wheel, minute: now } } else { old @failure }
  claim @mission == old @mission and @firings == old @firings

  if @failure is not none { return false }
  @failure = Failure { wheel, minute: now }
  true
}

// The wheel that has no power during this minute.
pub fn Plan.failed_wheel(self, minute: Int) -> Wheel? {
  claim every wheel: Wheel {
    (result == wheel) == (@failure is some(it) and it.wheel == wheel and it.minute <= minute)
  }

  failure = try @failure
  if minute >= failure.minute { failure.wheel } else { none }
}
