// Why every plan that shares a course keeps to it: a failed wheel runs down alike in each, so each
// has the same poses, and its minutes go by them.
part of course

proof fn step_runs_down(plan: Plan, before: Sample, minute: Int, after: Sample, wheel: Wheel) {
  require 0 <= minute < shift_minutes and leads_to(plan, before, minute, after)
  require plan.failed_wheel(minute) == wheel
  claim after.craft.has_coasted(wheel, before.craft)
}

proof fn runs_down_alike(a: Plan, b: Plan, one: Flight, other: Flight, minute: Int, wheel: Wheel) {
  require 0 <= minute <= shift_minutes and share_a_course(a, b)
  require follows(a, one) and follows(b, other)
  require a.failure is some(failure) and failure.wheel == wheel
  claim one.samples[minute].craft.speeds.of(wheel) == other.samples[minute].craft.speeds.of(wheel)

  if minute <= max(a.failure?.minute else 0, 0) {
    fly_alike(a, b, one, other, minute)
  } else {
    runs_down_alike(a, b, one, other, minute - 1, wheel)
    step_runs_down(a, one.samples[minute - 1], minute - 1, one.samples[minute], wheel)
    step_runs_down(b, other.samples[minute - 1], minute - 1, other.samples[minute], wheel)
  }
}

proof fn step_turns(plan: Plan, before: Sample, minute: Int, after: Sample) {
  require 0 <= minute < shift_minutes and leads_to(plan, before, minute, after)
  claim plan.mission.heading_at(minute + 1) returns _
    and plan.mission.turn_rate_at(minute + 1) returns _
}

proof fn fits_alike(
  conditions: Conditions,
  a: Plan,
  b: Plan,
  one: Flight,
  other: Flight,
  minute: Int,
) {
  require 0 <= minute < shift_minutes and share_a_course(a, b)
  require follows(a, one) and follows(b, other)
  require conditions.fits(a, one.samples[minute].craft, minute)
  claim conditions.fits(b, other.samples[minute].craft, minute)

  unfold conditions.fits(a, one.samples[minute].craft, minute)
  if minute > 0 {
    step_turns(b, other.samples[minute - 1], minute - 1, other.samples[minute])
    tilt_alike(a, b, minute - 1)
  }

  if a.failure is some(failure) { runs_down_alike(a, b, one, other, minute, failure.wheel) }
}

proof fn starts_ready(plan: Plan) {
  require first_sample(plan) returns _
  claim is_ready(first_sample(plan), 0)
}

proof fn starts_in_its_pose(conditions: Conditions, plan: Plan) {
  require first_sample(plan) returns _ and conditions.fits(plan, first_sample(plan).craft, 0)
  claim first_sample(plan).craft.holds(conditions.pose)
}

proof fn step_ends_in_its_pose(
  conditions: Conditions,
  plan: Plan,
  before: Sample,
  minute: Int,
  after: Sample,
) {
  require 0 <= minute < shift_minutes - 1 and leads_to(plan, before, minute, after)
  require conditions.fits(plan, after.craft, minute + 1)
  claim after.craft.holds(conditions.pose)

  unfold conditions.fits(plan, after.craft, minute + 1)
  unfold after.craft.holds(conditions.pose)
  if plan.failed_wheel(minute) is some(wheel) { step_runs_down(plan, before, minute, after, wheel) }
}

proof fn step_goes_by(
  conditions: Conditions,
  plan: Plan,
  before: Sample,
  minute: Int,
  after: Sample,
) {
  require 0 <= minute < shift_minutes and leads_to(plan, before, minute, after)
  require before.craft.holds(conditions.pose) and conditions.fits(plan, before.craft, minute)
  claim goes_by(conditions, before, minute, after)

  unfold conditions.fits(plan, before.craft, minute)
  unfold goes_by(conditions, before, minute, after)
}

proof fn goes_by_what_fits(conditions: Conditions, plan: Plan, flight: Flight, minute: Int) {
  require 0 <= minute < shift_minutes and follows(plan, flight)
  require conditions.fits(plan, flight.samples[minute].craft, minute)
  claim goes_by(conditions, flight.samples[minute], minute, flight.samples[minute + 1])

  if minute > 0 {
    step_ends_in_its_pose(
      conditions,
      plan,
      flight.samples[minute - 1],
      minute - 1,
      flight.samples[minute],
    )
  } else {
    starts_in_its_pose(conditions, plan)
  }

  step_goes_by(conditions, plan, flight.samples[minute], minute, flight.samples[minute + 1])
}
