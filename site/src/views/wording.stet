// Phrases that several views share.
import ../rules/mission { Observation }
import ../rules/unloading { Unloading, spoiled_by }
import ../session

pub fn what_it_spoils(unloading: Unloading) -> Text {
  picture_names(spoiled_by(unloading.span, session.mission.observations))
}

pub fn picture_names(observations: [Observation]) -> Text {
  if observations.is_empty() { "No pictures" } else { observations.map(it => it.name).join(", ") }
}
