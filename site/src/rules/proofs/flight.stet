// Why two plans are flown alike until they first differ.
part of flight

// The two missions push and turn the craft in the same way.
pub spec fn steer_alike(a: Plan, b: Plan) -> Bool {
  a.mission.momentum == b.mission.momentum
    and a.mission.sunlight == b.mission.sunlight
    and a.mission.observations.size == b.mission.observations.size
    and every i, it in a.mission.observations {
      it.span == b.mission.observations[i].span and it.tilt == b.mission.observations[i].tilt
    }
}

pub proof fn tilt_alike(a: Plan, b: Plan, minute: Int) {
  require 0 <= minute <= shift_minutes and steer_alike(a, b)
  claim a.mission.tilt_at(minute) == b.mission.tilt_at(minute)
}

spec fn are_alike(a: Plan, b: Plan, one: Sample, other: Sample, minute: Int) -> Bool {
  Sample { ..one, mode: other.mode } == other
    and (one.mode == other.mode
      or (a.firings.has(minute) != b.firings.has(minute) and one.mode is not :safe(_)))
}

proof fn start_alike(a: Plan, b: Plan) {
  require steer_alike(a, b)
  claim are_alike(a, b, first_sample(a), first_sample(b), 0)

  tilt_alike(a, b, 0)
}

proof fn step_alike(a: Plan, b: Plan, before: Sample, minute: Int) {
  require 0 <= minute < shift_minutes and steer_alike(a, b) and decide_alike(a, b, minute)
  claim are_alike(a, b, step(a, before, minute), step(b, before, minute), minute + 1)

  tilt_alike(a, b, minute)
  tilt_alike(a, b, minute + 1)
}

pub proof fn fly_alike(a: Plan, b: Plan, one: Flight, other: Flight, now: Int) {
  require 0 <= now <= shift_minutes and steer_alike(a, b)
  require follows(a, one) and follows(b, other)
  require every minute in 0..now { decide_alike(a, b, minute) }
  claim every minute in 0..now { one.samples[minute] == other.samples[minute] }
  claim are_alike(a, b, one.samples[now], other.samples[now], now)

  if now == 0 {
    start_alike(a, b)
  } else {
    fly_alike(a, b, one, other, now - 1)
    step_alike(a, b, one.samples[now - 1], now - 1)
  }
}
