// The two ways in which the wheels are unloaded, how long each takes, and what it spoils.
import ./mission { Observation }
import ./plan { firing_minutes }
import ./thrusters { Grams }
import ./timing { Span, shift_minutes }

// When a wheel reaches its limit, the craft stops all science and unloads by itself, wastefully.
pub const safe_minutes = 45
pub const safe_fuel_factor = 2

pub table Kind | minutes: Int   | fuel_factor: Int {
  firing       | firing_minutes | 1
  safe_mode    | safe_minutes   | safe_fuel_factor
}

// The end of the shift cuts an unloading short.
pub fn Kind.span(self, start: Int) -> Span {
  Span { start, end: min(start + @minutes, shift_minutes) }
}

// The end of `Kind.span`, for claims.
pub spec fn end_of(kind: Kind, start: Int) -> Int { min(start + kind.minutes, shift_minutes) }

// A firing or a stay in safe mode, as it's flown. `nudge` is in meters.
pub data Unloading { kind: Kind, span: Span, peak_rpm: Int, fuel: Grams, nudge: Int }

// A firing can still be canceled in the minute that it's due, but a limit has been reached by then.
pub fn Unloading.has_begun(self, now: Int) -> Bool {
  @span.start < now or (@kind == :safe_mode and @span.start == now)
}

// The observations that an unloading would overlap, if it took up this span.
pub fn spoiled_by(span: Span, observations: [Observation]) -> List<Observation> {
  require span.start < span.end
  claim result == observations.filter(it => span.start < it.span.end and it.span.start < span.end)

  observations.filter(it => it.span.overlaps(span))
}
