// Why a flight that keeps to its course goes as the forecast says.
part of forecast

proof fn goes_on(course: [Conditions], flight: Flight, minute: Int) {
  require 0 <= minute < shift_minutes and keeps_to(course, flight)
  claim course.size == shift_minutes
  claim goes_by(course[minute], flight.samples[minute], minute, flight.samples[minute + 1])
}

// Outside a burn, only sunlight changes the momentum, and no fuel goes.
proof fn drifts(course: [Conditions], flight: Flight, minute: Int) {
  require 0 <= minute < shift_minutes and keeps_to(course, flight)
  require flight.samples[minute].mode is not :firing(since) | :safe(since)
    or minute >= since + burn_minutes

  spec before = flight.samples[minute]
  spec after = flight.samples[minute + 1]
  claim course.size == shift_minutes
  claim is_sum(after.craft.momentum, before.craft.momentum, course[minute].sunlight, Vector {})
  claim after.fuel == before.fuel
  claim if before.mode == :steady { is_ready(after, minute + 1) }

  goes_on(course, flight, minute)
}

proof fn is_under_way(course: [Conditions], flight: Flight, kind: Kind, start: Int, minute: Int) {
  require 0 <= start <= minute < end_of(kind, start)
  require keeps_to(course, flight) and begun(flight, start) == kind
  claim flight.samples[minute].mode == flight.samples[start].mode

  if minute > start { is_under_way(course, flight, kind, start, minute - 1) }
}

proof fn runs_its_time(course: [Conditions], flight: Flight, kind: Kind, start: Int) {
  require 0 <= start < shift_minutes and keeps_to(course, flight) and begun(flight, start) == kind

  spec end = end_of(kind, start)
  claim every minute in start..end { flight.samples[minute].mode == flight.samples[start].mode }

  claim end == shift_minutes or is_ready(flight.samples[end], end)
}

proof fn burns(
  course: [Conditions],
  flight: Flight,
  start: Int,
  minute: Int,
  impulse: Vector,
  decigrams: Int,
) {
  require 0 <= start <= minute < min(start + burn_minutes, shift_minutes)
  require course.size == shift_minutes
    and keeps_to(course, flight)
    and begun(flight, start) is not none

  spec before = flight.samples[minute]
  spec after = flight.samples[minute + 1]

  require impulse_for(before.craft.momentum, minute - start) returns _
    and impulse == impulse_for(before.craft.momentum, minute - start)
  require decigrams_for(impulse, course[minute].pose.heading) returns _
    and decigrams == decigrams_for(impulse, course[minute].pose.heading)

  claim is_sum(after.craft.momentum, before.craft.momentum, course[minute].sunlight, impulse)
  claim if begun(flight, start) is some(kind) {
    after.fuel.units
      == before.fuel.units
        + times(kind, decigrams + if minute == start { warm_up.units } else { 0 })
  }

  if begun(flight, start) is some(kind) { is_under_way(course, flight, kind, start, minute) }
  goes_on(course, flight, minute)
  unfold goes_by(course[minute], before, minute, after)
  unfold before.craft.holds(course[minute].pose)
}

// From the burn's last minute on, the wheels hold nothing but what the Sun has given them since.
proof fn settles(course: [Conditions], flight: Flight, kind: Kind, start: Int, minute: Int) {
  require 0 <= start and start + burn_minutes - 1 <= minute < end_of(kind, start)
  require keeps_to(course, flight) and begun(flight, start) == kind

  spec before = flight.samples[minute]
  spec after = flight.samples[minute + 1]
  claim course.size == shift_minutes
  claim is_sum(
    after.craft.momentum,
    if minute < start + burn_minutes { Vector {} } else { before.craft.momentum },
    course[minute].sunlight,
    Vector {},
  )

  is_under_way(course, flight, kind, start, minute)
  goes_on(course, flight, minute)
  unfold goes_by(course[minute], before, minute, after)
}

proof fn burns_no_more(course: [Conditions], flight: Flight, kind: Kind, start: Int, minute: Int) {
  spec burned = min(start + burn_minutes, shift_minutes)

  require 0 <= start < shift_minutes and burned <= minute <= end_of(kind, start)
  require keeps_to(course, flight) and begun(flight, start) == kind

  claim flight.samples[minute].fuel == flight.samples[burned].fuel

  if minute > burned {
    burns_no_more(course, flight, kind, start, minute - 1)
    is_under_way(course, flight, kind, start, minute - 1)
    drifts(course, flight, minute - 1)
  }
}

proof fn spins(course: [Conditions], flight: Flight, minute: Int) {
  require 0 <= minute < shift_minutes and course.size == shift_minutes and keeps_to(course, flight)

  spec craft = flight.samples[minute].craft
  claim craft.speeds == course[minute].pose.speeds_for(craft.momentum)

  goes_on(course, flight, minute)
}

proof fn is_foretold(
  course: [Conditions],
  flight: Flight,
  minute: Int,
  is_limit: Bool,
  fuel: Grams,
) {
  require 0 <= minute < shift_minutes and course.size == shift_minutes and keeps_to(course, flight)

  spec sample = flight.samples[minute]

  require is_ready(sample, minute)
  require is_limit == sample.craft.speeds.reach_limit()
  require has_burned(flight, minute, min(minute + burn_minutes, shift_minutes), fuel.units)

  claim goes_as_foretold(flight, minute, is_limit, fuel)

  if begun(flight, minute) is some(kind) {
    runs_its_time(course, flight, kind, minute)
    burns_no_more(course, flight, kind, minute, end_of(kind, minute))
  }
}

proof fn is_for_the_plan(forecast: Forecast, course: [Conditions], plan: Plan, flown: Flight) {
  require course.size == shift_minutes and follows(plan, flown)
  require every minute in 0..shift_minutes {
    course[minute].fits(plan, flown.samples[minute].craft, minute)
  }

  require every other: Flight {
    if keeps_to(course, other) and other.samples[0].craft.momentum == plan.mission.momentum {
      forecast.foretells(other)
    }
  }

  claim forecast.is_for(plan)

  prove every rival: Plan {
    every other: Flight {
      if share_a_course(plan, rival) and follows(rival, other) { forecast.foretells(other) }
    }
  } by {
    keeps_to_the_course(course, plan, rival, flown, other)
  }
}
