// A plan's course is how the craft is posed and pushed in each minute, whatever is fired. The
// forecast works from that, and `keeps_to_the_course` is why it doesn't have to fly every plan.
import ./craft { Craft, Pose }
import ./flight {
  Flight, Sample, burn_in, first_sample, fly_alike, follows, leads_to, steer_alike, tilt_alike,
}
import ./plan { Plan, firing_minutes }
import ./timing { shift_minutes }
import ./unloading { safe_minutes }
import ./vector { Vector }
import ./wheels { Wheel }

part proofs/course

// What a minute holds for the craft, whatever is fired: its pose at the start, and the Sun's push.
pub data Conditions { pose: Pose, sunlight: Vector }

// `flight` is the plan's own, and says how far a failed wheel has run down.
pub fn conditions_at(plan: Plan, flight: Flight, minute: Int) -> Conditions {
  require 0 <= minute < shift_minutes
  claim result.fits(plan, flight.samples[minute].craft, minute)

  var pose = Pose { heading: plan.mission.heading_at(minute) }
  if minute > 0 {
    pose.rate = plan.mission.turn_rate_at(minute)
    pose.failed = plan.failed_wheel(minute - 1)
  }

  if pose.failed is some(wheel) {
    pose.failed_rpm = flight.samples[minute].craft.speeds.of(wheel)
  }

  Conditions { pose, sunlight: plan.mission.sunlight_at(minute) }
}

pub spec fn Conditions.fits(self, plan: Plan, craft: Craft, minute: Int) -> Bool {
  opaque

  require 0 <= minute < shift_minutes

  plan.mission.heading_at(minute) returns _
    and (minute == 0 or plan.mission.turn_rate_at(minute) returns _)
    and @sunlight == plan.mission.sunlight_at(minute)
    and @pose.heading == plan.mission.heading_at(minute)
    and @pose.rate == (if minute == 0 { 0 } else { plan.mission.turn_rate_at(minute) })
    and @pose.failed == (if minute == 0 { none } else { plan.failed_wheel(minute - 1) })
    and @pose.failed_rpm == (if @pose.failed is some(wheel) { craft.speeds.of(wheel) } else { 0 })
}

// The course has the conditions in each minute of the shift, and the flight goes by them.
pub spec fn keeps_to(course: [Conditions], flight: Flight) -> Bool {
  opaque
  course.size == shift_minutes
    and is_ready(flight.samples[0], 0)
    and every minute in 0..shift_minutes {
      goes_by(course[minute], flight.samples[minute], minute, flight.samples[minute + 1])
    }
}

pub spec fn goes_by(conditions: Conditions, before: Sample, minute: Int, after: Sample) -> Bool {
  opaque

  require 0 <= minute < shift_minutes

  before.craft.holds(conditions.pose)
    and burn_in(before.mode, before.craft, minute) returns _
    and is_sum(
      after.craft.momentum,
      before.craft.momentum,
      conditions.sunlight,
      burn_in(before.mode, before.craft, minute).impulse,
    )
    and after.fuel.units
      == before.fuel.units + burn_in(before.mode, before.craft, minute).fuel.units
    and match before.mode {
      :firing(since) if minute + 1 < since + firing_minutes => after.mode == before.mode
      :safe(since) if minute + 1 < since + safe_minutes => after.mode == before.mode
      else => is_ready(after, minute + 1)
    }
}

// `Vector.plus` is code, which can overflow, so a claim that called it would have to show that each
// sum fits. This adds in the prover's numbers, which have no limit.
pub spec fn is_sum(total: Vector, a: Vector, b: Vector, c: Vector) -> Bool {
  total.x == a.x + b.x + c.x and total.y == a.y + b.y + c.y and total.z == a.z + b.z + c.z
}

// No earlier unloading is still under way, so one can begin, and at a limit one has to.
pub spec fn is_ready(sample: Sample, minute: Int) -> Bool {
  match sample.mode {
    :steady => not sample.craft.speeds.reach_limit()
    :firing(since) => since == minute and not sample.craft.speeds.reach_limit()
    :safe(since) => since == minute and sample.craft.speeds.reach_limit()
  }
}

// The two make the same turns, and any wheel that fails does so at the same time and speed.
pub spec fn share_a_course(a: Plan, b: Plan) -> Bool {
  steer_alike(a, b)
    and a.failure == b.failure
    and if a.failure is some(failure) {
      every minute in 0..failure.minute { a.firings.has(minute) == b.firings.has(minute) }
    } else {
      true
    }
}

// Whatever else is fired or protected, the conditions stay the same.
pub proof fn keeps_to_the_course(
  course: [Conditions],
  a: Plan,
  b: Plan,
  one: Flight,
  other: Flight,
) {
  require course.size == shift_minutes and share_a_course(a, b)
  require follows(a, one) and follows(b, other)
  require every minute in 0..shift_minutes {
    course[minute].fits(a, one.samples[minute].craft, minute)
  }

  claim keeps_to(course, other) and other.samples[0].craft.momentum == a.mission.momentum

  starts_ready(b)
  prove every minute in 0..shift_minutes {
    goes_by(course[minute], other.samples[minute], minute, other.samples[minute + 1])
  } by {
    fits_alike(course[minute], a, b, one, other, minute)
    goes_by_what_fits(course[minute], b, other, minute)
  }
}
