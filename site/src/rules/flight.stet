// Flies a plan from the start of the shift to its end. The console's projection and what then
// happens are both read from this one flight, so they can't disagree.
import ./craft { Craft }
import ./plan { Failure, Plan, differs_only_in_firings, differs_only_in_protection, firing_minutes }
import ./thrusters { Burn, Grams, burn_minutes, warm_up }
import ./timing { shift_minutes }
import ./unloading { Kind, Unloading, safe_fuel_factor, safe_minutes }
import ./vector { Vector }
import ./wheels { limit_rpm }

part proofs/flight

// A case holds the minute at which it began.
pub type Mode = steady | firing(since: Int) | safe(since: Int)

// The craft at the start of a minute, what it has spent by then, and its mode during that minute.
pub data Sample { craft: Craft, mode: Mode, fuel: Grams = 0.0, nudge: Vector = Vector {} }

pub fn Mode.is_burning(self, minute: Int) -> Bool {
  match self {
    :steady => false
    :firing(since) | :safe(since) => minute - since < burn_minutes
  }
}

// How far the firings so far have moved the orbit.
pub fn Sample.nudge_meters(self) -> Int { @nudge.length().round().to_int_clamped() }

pub type Flight { pub readonly samples: List<Sample> }
  claim @samples.size == shift_minutes + 1

pub fn fly(plan: Plan) -> Flight {
  // Whatever turns are made, only sunlight changes the momentum unless the craft is unloading.
  claim every minute in 0..shift_minutes {
    is_conserved(
      result.samples[minute],
      result.samples[minute + 1],
      plan.mission.sunlight_at(minute),
    )
  }

  // The craft starts with the mission's momentum, and then makes the mission's turns.
  claim result.samples[0].craft.momentum == plan.mission.momentum
  claim result.samples[0].craft.holds_just_its_turn(0)
  claim every minute in 0..shift_minutes {
    makes_its_turn(plan, result.samples[minute].craft, result.samples[minute + 1].craft, minute)
  }

  // A firing is only flown when the plan has it.
  claim every minute, sample in result.samples { is_planned(plan, sample.mode, minute) }

  // Each planned firing is flown for all of its minutes, unless it's due to start in safe mode.
  claim every start in plan.firings {
    result.samples[start].mode is :safe(_)
      or lasts(result.samples, :firing(start), start, firing_minutes)
  }

  // Safe mode goes back to a minute at which it began, and lasts no more or less than its time.
  claim every minute, sample in result.samples {
    if sample.mode is :safe(since) {
      0 <= since <= minute < since + safe_minutes
        and lasts(result.samples, sample.mode, since, safe_minutes)
    }
  }

  // An unloading isn't just a name for a mode: it burns fuel, and gets rid of the momentum.
  claim every minute in 0..shift_minutes {
    does_its_burn(
      result.samples[minute],
      result.samples[minute + 1],
      minute,
      plan.mission.sunlight_at(minute),
    )
  }

  // No limit goes unnoticed, and no safe mode begins without one.
  claim every minute, sample in result.samples { heeds_limit(sample, minute) }

  // Each minute follows from the one before, which is what lets two flights be compared.
  claim follows(plan, result)

  var samples: List<Sample> = [first_sample(plan)]
  for minute in 0..shift_minutes {
    invariant samples.size == minute + 1
    invariant every past in 0..minute { leads_to(plan, samples[past], past, samples[past + 1]) }

    samples.push(step(plan, samples[minute], minute))
  }

  Flight { samples }
}

pub fn first_sample(plan: Plan) -> Sample {
  craft = Craft(plan.mission.heading_at(0), plan.mission.momentum)
  Sample { craft, mode: next_mode(plan, :steady, craft, 0) }
}

fn step(plan: Plan, before: Sample, minute: Int) -> Sample {
  claim is_conserved(before, result, plan.mission.sunlight_at(minute))
  claim makes_its_turn(plan, before.craft, result.craft, minute)
  claim does_its_burn(before, result, minute, plan.mission.sunlight_at(minute))
  claim if plan.failed_wheel(minute) is some(wheel) {
    result.craft.has_coasted(wheel, before.craft)
  }

  claim if is_planned(plan, before.mode, minute) { is_planned(plan, result.mode, minute + 1) }
  claim if heeds_limit(before, minute) and is_planned(plan, before.mode, minute) {
    heeds_limit(result, minute + 1)
  }

  burn = burn_in(before.mode, before.craft, minute)
  next = minute + 1
  var craft = before.craft
  craft.push(plan.mission.sunlight_at(minute).plus(burn.impulse))
  craft.turn(
    plan.mission.heading_at(next),
    plan.mission.turn_rate_at(next),
    plan.failed_wheel(minute),
  )

  Sample {
    craft,
    mode: next_mode(plan, before.mode, craft, next),
    fuel: before.fuel + burn.fuel,
    nudge: before.nudge.plus(burn.nudge),
  }
}

pub fn burn_in(mode: Mode, craft: Craft, minute: Int) -> Burn {
  match mode {
    :steady => Burn {}
    :firing(since) => thrusters.burn(craft, minute - since)
    :safe(since) => {
      burn = thrusters.burn(craft, minute - since)
      Burn { ..burn, fuel: burn.fuel * safe_fuel_factor }
    }
  }
}

// A firing that's under way saves a wheel from its limit. One that's due in safe mode is called
// off.
fn next_mode(plan: Plan, mode: Mode, craft: Craft, minute: Int) -> Mode {
  match mode {
    :firing(since) if minute < since + firing_minutes => mode
    :safe(since) if minute < since + safe_minutes => mode
    _ if craft.is_at_limit() => :safe(minute)
    _ if plan.firings.has(minute) => :firing(minute)
    else => :steady
  }
}

// What would happen if a firing were added, where the plan has room for it.
pub fn fly_with_firing(plan: Plan, start: Int) -> Flight {
  require plan.has_room(start)
  claim every changed: Plan {
    if changed.firings == plan.firings + [start] and differs_only_in_firings(changed, plan) {
      result == fly(changed)
    }
  }

  var changed = copy plan
  _ = changed.add(start, 0)
  fly(changed)
}

// The planner's claims range over every plan, and `fly` could overflow for some, so this also says
// that it returns. It's opaque so that the prover doesn't take in all of `fly` for each rival plan.
pub spec fn is_flight_of(plan: Plan, flight: Flight) -> Bool {
  opaque
  fly(plan) returns _ and flight == fly(plan)
}

pub proof fn is_as_planned(plan: Plan, flight: Flight) {
  require is_flight_of(plan, flight)
  claim follows(plan, flight) and flight.samples[0].fuel == 0.0
  claim every minute in 0..shift_minutes {
    match flight.samples[minute].mode {
      :steady => not plan.firings.has(minute)
      :firing(since) => plan.firings.has(since)
      :safe(_) => true
    }
  }

  unfold is_flight_of(plan, flight)
}

// Two flights are the same up to the start of this minute, though only one may fire in it.
pub spec fn have_same_past(a: Flight, b: Flight, now: Int) -> Bool {
  require 0 <= now <= shift_minutes

  (every minute in 0..now { a.samples[minute] == b.samples[minute] })
    and Sample { ..a.samples[now], mode: b.samples[now].mode } == b.samples[now]
}

// What's planned from now on makes no difference to what has been flown.
pub proof fn keeps_the_past(a: Plan, b: Plan, now: Int) {
  require 0 <= now <= shift_minutes and steer_alike(a, b)
  require every minute in 0..now { decide_alike(a, b, minute) }
  claim have_same_past(fly(a), fly(b), now)

  // Nor does it stop a safe mode that's due now.
  claim if fly(a).samples[now].mode == :safe(now) { fly(b).samples[now].mode == :safe(now) }

  fly_alike(a, b, fly(a), fly(b), now)
}

// Protection only limits where a firing may go.
pub proof fn ignores_protection(a: Plan, b: Plan, index: Int, is_protected: Bool) {
  require differs_only_in_protection(a, b, index, is_protected)
  claim fly(a) == fly(b)

  fly_alike(a, b, fly(a), fly(b), shift_minutes)
}

pub spec fn decide_alike(a: Plan, b: Plan, minute: Int) -> Bool {
  a.firings.has(minute) == b.firings.has(minute) and failure_by(a, minute) == failure_by(b, minute)
}

spec fn failure_by(plan: Plan, minute: Int) -> Failure? {
  if plan.failure is some(failure) and failure.minute <= minute { plan.failure } else { none }
}

pub spec fn follows(plan: Plan, flight: Flight) -> Bool {
  first_sample(plan) returns _
    and flight.samples[0] == first_sample(plan)
    and every minute in 0..shift_minutes {
      leads_to(plan, flight.samples[minute], minute, flight.samples[minute + 1])
    }
}

pub spec fn leads_to(plan: Plan, before: Sample, minute: Int, after: Sample) -> Bool {
  require 0 <= minute < shift_minutes

  step(plan, before, minute) returns _ and after == step(plan, before, minute)
}

spec fn is_conserved(before: Sample, after: Sample, sunlight: Vector) -> Bool {
  if before.mode == :steady {
    after.craft.momentum == before.craft.momentum.plus(sunlight) and after.fuel == before.fuel
  } else {
    true
  }
}

spec fn makes_its_turn(plan: Plan, before: Craft, after: Craft, minute: Int) -> Bool {
  after.heading == plan.mission.heading_at(minute + 1)
    and after.holds_just_its_turn(plan.mission.turn_rate_at(minute + 1))
    and if failure_by(plan, minute) is some(failure) {
      after.has_run_down(failure.wheel, before)
    } else {
      true
    }
}

// The first minute costs at least the warm-up, the burn's last leaves only that minute's sunlight,
// and after that the craft just settles.
spec fn does_its_burn(before: Sample, after: Sample, minute: Int, sunlight: Vector) -> Bool {
  :firing(since) | :safe(since) = before.mode else return true
  if minute == since {
    after.fuel >= before.fuel + warm_up
  } else if minute == since + burn_minutes - 1 {
    after.fuel >= before.fuel and after.craft.momentum == sunlight
  } else if minute >= since + burn_minutes {
    after.fuel == before.fuel and after.craft.momentum == before.craft.momentum.plus(sunlight)
  } else {
    after.fuel >= before.fuel
  }
}

spec fn is_planned(plan: Plan, mode: Mode, minute: Int) -> Bool {
  if mode is :firing(since) {
    plan.firings.has(since) and since <= minute < since + firing_minutes
  } else {
    true
  }
}

// The craft is in this mode for so many minutes, or until the samples end.
pub spec fn lasts(samples: [Sample], mode: Mode, start: Int, minutes: Int) -> Bool {
  every minute, sample in samples {
    if start <= minute < start + minutes { sample.mode == mode }
  }
}

// The craft isn't unloading in any minute from `start` up to `end`.
pub spec fn is_steady(flight: Flight, start: Int, end: Int) -> Bool {
  every minute in start..end { flight.samples[minute].mode == :steady }
}

spec fn heeds_limit(sample: Sample, minute: Int) -> Bool {
  match sample.mode {
    :steady => sample.craft.speeds.peak() < limit_rpm
    :firing(since) => since < minute or sample.craft.speeds.peak() < limit_rpm
    :safe(since) => since < minute or (since == minute and sample.craft.speeds.peak() == limit_rpm)
  }
}

pub fn Flight.at(self, minute: Int) -> Sample {
  claim 0 <= minute <= shift_minutes and result == @samples[minute]

  @samples[minute]
}

// The first minute, from `now` on, at which a wheel's limit sends the craft into safe mode.
pub fn Flight.next_limit(self, now: Int) -> Int? {
  require now >= 0
  claim if result is some(limit) {
    now <= limit < shift_minutes and @samples[limit].mode == :safe(limit)
  }

  claim every minute in now..(result else shift_minutes) { @samples[minute].mode != :safe(minute) }

  for minute in now..shift_minutes {
    if @samples[minute].mode == :safe(minute) { return minute }
  }

  none
}

// The first minute, from `now` on, at which a wheel is at its limit. That includes one in an
// unloading and one as the shift ends, which `next_limit` leaves out.
pub fn Flight.next_touch(self, now: Int) -> Int? {
  require now >= 0
  claim if result is some(touch) {
    now <= touch <= shift_minutes and @samples[touch].craft.speeds.peak() == limit_rpm
  }

  claim every minute in now..(result else shift_minutes + 1) {
    @samples[minute].craft.speeds.peak() < limit_rpm
  }

  for minute in now..=shift_minutes {
    if @samples[minute].craft.is_at_limit() { return minute }
  }

  none
}

pub fn Flight.unloadings(self) -> List<Unloading> {
  // Each firing and each safe mode that begins in the shift is listed, and nothing else is.
  claim every minute in 0..shift_minutes {
    if @samples[minute].mode is :firing(since) | :safe(since) and since == minute {
      any it in result { it.span.start == minute }
    }
  }

  claim every it in result {
    0 <= it.span.start < shift_minutes
      and @samples[it.span.start].mode
        == if it.kind == :safe_mode { Mode.safe(it.span.start) } else { Mode.firing(it.span.start) }
  }

  var found = List<Unloading>()
  for minute in 0..shift_minutes {
    match @samples[minute].mode {
      :firing(since) if since == minute => found.push(@unloading(:firing, minute))
      :safe(since) if since == minute => found.push(@unloading(:safe_mode, minute))
      else => continue
    }
  }

  found
}

pub fn Flight.unloading(self, kind: Kind, start: Int) -> Unloading {
  span = kind.span(start)
  (first, last) = (@samples[span.start], @samples[span.end])
  Unloading {
    kind,
    span,
    peak_rpm: first.craft.speeds.peak(),
    fuel: last.fuel - first.fuel,
    nudge: last.nudge.minus(first.nudge).length().round().to_int_clamped(),
  }
}
