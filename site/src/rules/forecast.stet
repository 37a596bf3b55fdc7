// What would follow each unloading that a shift could have. A burn empties the wheels, so until the
// next one it doesn't matter what came before. That's what lets the planner weigh every plan.
import ./flight { Conditions, conditions_at, fly, safe_fuel_factor, safe_minutes }
import ./plan { Plan, firing_minutes }
import ./thrusters { Grams, burn_minutes, decigrams_for, impulse_for, warm_up }
import ./timing { Span, shift_minutes }
import ./vector { Vector }
import ./wheels { limit_rpm }

pub table Kind | minutes: Int   | fuel_factor: Int {
  firing       | firing_minutes | 1
  safe_mode    | safe_minutes   | safe_fuel_factor
}

pub fn Kind.span(self, start: Int) -> Span {
  Span { start, end: min(start + @minutes, shift_minutes) }
}

// Something for each unloading that could begin, by its kind and its minute.
pub data ByUnloading<T> { firings: List<T>, safe_modes: List<T> }

pub fn ByUnloading.at(self, kind: Kind, start: Int) -> read T {
  if kind == :firing { @firings[start] } else { @safe_modes[start] }
}

// The craft left to itself, from the start of the shift or the end of an unloading. The span ends
// when a wheel reaches its limit, or with the shift. `fuels` has what a burn would cost in each of
// its minutes, and then at the limit.
pub data Coast { span: Span, fuels: List<Grams> }

pub fn Coast.fuel(self, kind: Kind, start: Int) -> Grams {
  @fuels[start - @span.start] * kind.fuel_factor
}

pub data Forecast { first: Coast, after: ByUnloading<Coast> }

// This holds for any plan that fails the same wheel at the same speed, whatever it protects.
pub fn Forecast.new(plan: Plan) -> Forecast {
  flight = fly(plan)
  course = List.filled_by(shift_minutes, minute => conditions_at(plan, flight, minute))
  Forecast {
    first: coast(course, 0, plan.mission.momentum),
    after: ByUnloading {
      firings: List.filled_by(shift_minutes, start => coast_after(course, :firing, start)),
      safe_modes: List.filled_by(shift_minutes, start => coast_after(course, :safe_mode, start)),
    },
  }
}

// The wheels are left with the sunlight from the burn's last minute on.
fn coast_after(course: [Conditions], kind: Kind, start: Int) -> Coast {
  end = kind.span(start).end
  var held = Vector {}
  for minute in start + burn_minutes - 1..end { held = held.plus(course[minute].sunlight) }
  coast(course, end, held)
}

fn coast(course: [Conditions], start: Int, momentum: Vector) -> Coast {
  var held = momentum, fuels = List<Grams>()
  for minute in start..shift_minutes {
    fuels.push(burn_fuel(course, minute, held))
    if course[minute].pose.speeds_for(held).peak() >= limit_rpm {
      return Coast { span: Span { start, end: minute }, fuels }
    }

    held = held.plus(course[minute].sunlight)
  }

  Coast { span: Span { start, end: shift_minutes }, fuels }
}

// The end of the shift can cut a safe mode's burn short.
fn burn_fuel(course: [Conditions], start: Int, momentum: Vector) -> Grams {
  var held = momentum, fuel = warm_up
  for minute in start..min(start + burn_minutes, shift_minutes) {
    impulse = impulse_for(held, minute - start)
    fuel += Grams.units(decigrams_for(impulse, course[minute].pose.heading))
    held = held.plus(course[minute].sunlight.plus(impulse))
  }

  fuel
}
