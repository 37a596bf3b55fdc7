// Phrases that several views share.
import ../rules/flight { Flight }
import ../rules/mission { Observation }
import ../rules/timing { clock_text }
import ../rules/unloading { Unloading, spoiled_by }
import ../session

// As in "A reaches its limit at 02:35", to follow the word "wheel".
pub fn reaches_limit(limit: Int) -> Text {
  "{fastest_wheel(session.flight, limit)} reaches its limit at {clock_text(limit)}"
}

// The same, for a limit that brings on no safe mode.
pub fn touches_limit(flight: Flight, minute: Int) -> Text {
  "{fastest_wheel(flight, minute)} touches its limit at {clock_text(minute)}"
}

fn fastest_wheel(flight: Flight, minute: Int) -> Text {
  flight.at(minute).craft.speeds.fastest().label
}

pub fn what_it_spoils(unloading: Unloading) -> Text {
  picture_names(spoiled_by(unloading.span, session.mission.observations))
}

pub fn picture_names(observations: [Observation]) -> Text {
  if observations.is_empty() { "No pictures" } else { observations.map(it => it.name).join(", ") }
}
