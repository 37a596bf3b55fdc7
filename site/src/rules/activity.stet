// What the craft is doing in a given minute.
import ./flight { Mode }
import ./mission { Mission, Observation, turn_minutes }

pub type Activity = coasting | turning | observing(Observation) | burning | settling | safe_mode

pub fn activity(mission: Mission, mode: Mode, minute: Int) -> Activity {
  match mode {
    :safe(_) => :safe_mode
    :firing(_) => if mode.is_burning(minute) { :burning } else { :settling }
    :steady => {
      if mission.observations.first_where(it => it.span.has(minute)) is some(current) {
        return :observing(current)
      }

      if mission.observations.any(it => is_turning_for(it, minute)) { :turning } else { :coasting }
    }
  }
}

fn is_turning_for(observation: Observation, minute: Int) -> Bool {
  observation.tilt != 0
    and observation.span.start - turn_minutes <= minute < observation.span.end + turn_minutes
}

pub fn Activity.text(self) -> Text {
  match self {
    :coasting => "Coasting"
    :turning => "Turning"
    :observing(observation) => "Observing {observation.name}"
    :burning => "Firing thrusters"
    :settling => "Settling after the burn"
    :safe_mode => "Safe mode"
  }
}
