// What a shift has to do: its observations, the turns that they need, and the sunlight to put up
// with.
import ./timing { Span, shift_minutes }
import ./vector { Vector }

// The craft takes this long to turn to an observation, and as long to turn back.
pub const turn_minutes = 6

pub type Subject = crater | rille | ice | heat | earth | stars | glow

// `tilt` is how far the camera turns from straight down, in degrees. The trainee can change
// `is_protected`, and `came_protected` is what it was when the mission was handed over.
pub data Observation {
  name: Text,
  subject: Subject,
  span: Span,
  tilt: Int,
  is_protected: Bool,
  came_protected: Bool,
} where 0 <= span.start < span.end <= shift_minutes

// `momentum` is what the craft holds at the start, and `sunlight` is what each sunlit minute adds.
pub data Mission {
  title: Text,
  briefing: Text,
  momentum: Vector,
  sunlight: Vector,
  observations: List<Observation>,
}

// The turn eases in and out, and is complete for all of the observation.
fn Observation.tilt_at(self, minute: Int) -> Int {
  away = max(@span.start - minute, minute - @span.end).clamp(0, turn_minutes)
  done = turn_minutes - away
  @tilt * done * done * (3 * turn_minutes - 2 * done) / turn_minutes.pow(3)
}

pub fn Mission.tilt_at(self, minute: Int) -> Int {
  @observations.sum(observation => observation.tilt_at(minute))
}

// The camera looks straight down at the Moon, but for its tilt.
pub fn Mission.heading_at(self, minute: Int) -> Int {
  timing.orbit_angle(minute) + 180 + @tilt_at(minute)
}

// In degrees a minute, beyond the slow and steady turn that follows the orbit.
pub fn Mission.turn_rate_at(self, minute: Int) -> Int { @tilt_at(minute) - @tilt_at(minute - 1) }

// The push that the craft takes during a minute.
pub fn Mission.sunlight_at(self, minute: Int) -> Vector {
  if timing.is_sunlit(minute) { @sunlight } else { Vector {} }
}
