// What would follow each unloading that a shift could have. A burn empties the wheels, so until the
// next one it doesn't matter what came before. That's what lets the planner weigh every plan.
import ./course {
  Conditions, conditions_at, goes_by, is_ready, is_sum, keeps_to, keeps_to_the_course,
  share_a_course,
}
import ./flight { Flight, fly, follows, is_steady }
import ./plan { Plan }
import ./thrusters { Grams, burn_minutes, decigrams_for, impulse_for, warm_up }
import ./timing { Span, shift_minutes }
import ./unloading { Kind, end_of, safe_fuel_factor }
import ./vector { Vector }
import ./wheels { limit_rpm }

part proofs/forecast

// The unloading that begins in this minute.
pub spec fn begun(flight: Flight, minute: Int) -> Kind? {
  require 0 <= minute <= shift_minutes

  match flight.samples[minute].mode {
    :firing(since) if since == minute => Kind.firing
    :safe(since) if since == minute => Kind.safe_mode
    else => none
  }
}

// Something for each unloading that could begin, by its kind and its minute.
pub data ByUnloading<T> { firings: List<T>, safe_modes: List<T> }

// The craft left to itself, from the start of the shift or the end of an unloading. The span ends
// when a wheel reaches its limit, or with the shift. `fuels` has what a burn would cost in each of
// its minutes, and then at the limit.
pub data Coast { span: Span, fuels: List<Grams> }

pub fn Coast.fuel(self, kind: Kind, start: Int) -> Grams {
  claim 0 <= start - @span.start < @fuels.size
    and result.units == times(kind, @fuels[start - @span.start].units)

  @fuels[start - @span.start] * kind.fuel_factor
}

// The coast is right about each minute that the flight stays in it.
pub spec fn Coast.foretells(self, flight: Flight) -> Bool {
  opaque
  0 <= @span.start <= @span.end <= shift_minutes
    and @fuels.size == min(@span.end + 1, shift_minutes) - @span.start
    and every minute in @span.start..min(@span.end + 1, shift_minutes) {
      if is_steady(flight, @span.start, minute) {
        goes_as_foretold(flight, minute, minute == @span.end, @fuels[minute - @span.start])
      }
    }
}

// Safe mode begins just at the limit, and any unloading lasts its time and burns its fuel.
pub spec fn goes_as_foretold(flight: Flight, minute: Int, is_limit: Bool, fuel: Grams) -> Bool {
  opaque

  require 0 <= minute < shift_minutes

  sample = flight.samples[minute]
  match begun(flight, minute) {
    none =>
      not is_limit and sample.mode == :steady and flight.samples[minute + 1].fuel == sample.fuel
    some(kind) => is_limit == (kind == :safe_mode)
      and (every later in minute..end_of(kind, minute) {
        flight.samples[later].mode == sample.mode
      })
      and flight.samples[end_of(kind, minute)].fuel.units
        == sample.fuel.units + times(kind, fuel.units)
  }
}

// What this kind of unloading burns, where a firing would burn so many decigrams.
pub spec fn times(kind: Kind, units: Int) -> Int {
  if kind == :firing { units } else { units * safe_fuel_factor }
}

pub type Forecast { pub readonly first: Coast, pub readonly after: ByUnloading<Coast> }
  claim @first.span.start == 0
  claim @after.firings.size == shift_minutes and @after.safe_modes.size == shift_minutes
  claim every start, coast in @after.firings { coast.span.start == end_of(:firing, start) }
  claim every start, coast in @after.safe_modes { coast.span.start == end_of(:safe_mode, start) }

// The flight is made of the forecast's coasts, with its own unloadings between them.
pub spec fn Forecast.foretells(self, flight: Flight) -> Bool {
  opaque
  @first.foretells(flight)
    and (every start, coast in @after.firings {
      begun(flight, start) != :firing or coast.foretells(flight)
    })
    and every start, coast in @after.safe_modes {
      begun(flight, start) != :safe_mode or coast.foretells(flight)
    }
}

// It's right about any plan that fails the same wheel at the same speed, whatever that protects.
pub spec fn Forecast.is_for(self, plan: Plan) -> Bool {
  opaque
  every rival: Plan {
    every flight: Flight {
      if share_a_course(plan, rival) and follows(rival, flight) { @foretells(flight) }
    }
  }
}

pub fn Forecast.new(plan: Plan) -> Forecast {
  claim result.is_for(plan)

  flown = fly(plan)
  course = List.filled_by(shift_minutes, minute => conditions_at(plan, flown, minute))
  forecast = forecast_for(course, plan.mission.momentum)
  proof is_for_the_plan(forecast, course, plan, flown)
  forecast
}

fn forecast_for(course: [Conditions], momentum: Vector) -> Forecast {
  claim every flight: Flight {
    if keeps_to(course, flight) and flight.samples[0].craft.momentum == momentum {
      result.foretells(flight)
    }
  }

  Forecast {
    first: coast(course, 0, momentum),
    after: ByUnloading {
      firings: List.filled_by(shift_minutes, start => coast_after(course, :firing, start)),
      safe_modes: List.filled_by(shift_minutes, start => coast_after(course, :safe_mode, start)),
    },
  }
}

// The wheels are left with the sunlight from the burn's last minute on.
fn coast_after(course: [Conditions], kind: Kind, start: Int) -> Coast {
  require 0 <= start < shift_minutes
  claim result.span.start == end_of(kind, start)
  claim every flight: Flight {
    if keeps_to(course, flight) and begun(flight, start) == kind { result.foretells(flight) }
  }

  end = kind.span(start).end
  var held = Vector {}
  for minute in start + burn_minutes - 1..end {
    invariant minute >= start + burn_minutes or held == Vector {}
    invariant every flight: Flight {
      if keeps_to(course, flight)
          and begun(flight, start) == kind
          and minute >= start + burn_minutes {
        flight.samples[minute].craft.momentum == held
      }
    }

    held = held.plus(course[minute].sunlight)
    prove every flight: Flight {
      if keeps_to(course, flight) and begun(flight, start) == kind {
        flight.samples[minute + 1].craft.momentum == held
      }
    } by {
      settles(course, flight, kind, start, minute)
    }
  }

  prove every flight: Flight {
    if keeps_to(course, flight) and begun(flight, start) == kind and end < shift_minutes {
      is_ready(flight.samples[end], end)
    }
  } by {
    runs_its_time(course, flight, kind, start)
  }

  coast(course, end, held)
}

// The flight is free to fire in this minute, and holds this momentum.
spec fn sets_out(course: [Conditions], flight: Flight, start: Int, momentum: Vector) -> Bool {
  require 0 <= start < shift_minutes

  keeps_to(course, flight)
    and is_ready(flight.samples[start], start)
    and flight.samples[start].craft.momentum == momentum
}

fn coast(course: [Conditions], start: Int, momentum: Vector) -> Coast {
  require 0 <= start <= shift_minutes
  claim result.span.start == start
  claim every flight: Flight {
    if start == shift_minutes or sets_out(course, flight, start, momentum) {
      result.foretells(flight)
    }
  }

  var held = momentum, fuels = List<Grams>()
  for minute in start..shift_minutes {
    invariant fuels.size == minute - start
    invariant every flight: Flight {
      if minute < shift_minutes
          and sets_out(course, flight, start, momentum)
          and is_steady(flight, start, minute) {
        sets_out(course, flight, minute, held)
      }
    }

    invariant every flight: Flight {
      every past in start..minute {
        if sets_out(course, flight, start, momentum) and is_steady(flight, start, past) {
          goes_as_foretold(flight, past, false, fuels[past - start])
        }
      }
    }

    fuel = burn_fuel(course, minute, held)
    speeds = course[minute].pose.speeds_for(held)
    is_limit = speeds.peak() >= limit_rpm
    prove every flight: Flight {
      if sets_out(course, flight, minute, held) { flight.samples[minute].craft.speeds == speeds }
    } by {
      spins(course, flight, minute)
    }

    prove every flight: Flight {
      if sets_out(course, flight, minute, held) { goes_as_foretold(flight, minute, is_limit, fuel) }
    } by {
      is_foretold(course, flight, minute, is_limit, fuel)
    }

    fuels.push(fuel)
    if is_limit { return Coast { span: Span { start, end: minute }, fuels } }

    spec before = held
    held = held.plus(course[minute].sunlight)
    prove every flight: Flight {
      if minute + 1 < shift_minutes
          and sets_out(course, flight, minute, before)
          and flight.samples[minute].mode == :steady {
        sets_out(course, flight, minute + 1, held)
      }
    } by {
      drifts(course, flight, minute)
    }
  }

  Coast { span: Span { start, end: shift_minutes }, fuels }
}

// The end of the shift can cut a safe mode's burn short.
fn burn_fuel(course: [Conditions], start: Int, momentum: Vector) -> Grams {
  require 0 <= start < shift_minutes
  claim every flight: Flight {
    if sets_out(course, flight, start, momentum) {
      has_burned(flight, start, min(start + burn_minutes, shift_minutes), result.units)
    }
  }

  var held = momentum, fuel = warm_up
  for minute in start..min(start + burn_minutes, shift_minutes) {
    invariant minute > start or (held == momentum and fuel == warm_up)
    invariant every flight: Flight {
      if minute > start
          and sets_out(course, flight, start, momentum)
          and begun(flight, start) is not none {
        flight.samples[minute].craft.momentum == held
          and has_burned(flight, start, minute, fuel.units)
      }
    }

    impulse = impulse_for(held, minute - start)
    decigrams = decigrams_for(impulse, course[minute].pose.heading)
    fuel += Grams.units(decigrams)
    held = held.plus(course[minute].sunlight.plus(impulse))
    prove every flight: Flight {
      if sets_out(course, flight, start, momentum) and begun(flight, start) is not none {
        flight.samples[minute + 1].craft.momentum == held
          and has_burned(flight, start, minute + 1, fuel.units)
      }
    } by {
      burns(course, flight, start, minute, impulse, decigrams)
    }
  }

  fuel
}

// Any unloading that begins at `start` has burned this much by the minute, or a multiple of it.
spec fn has_burned(flight: Flight, start: Int, minute: Int, units: Int) -> Bool {
  require 0 <= start <= minute <= shift_minutes

  kind = begun(flight, start) else return true
  flight.samples[minute].fuel.units == flight.samples[start].fuel.units + times(kind, units)
}
