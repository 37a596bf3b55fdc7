// What becomes of each observation, and the count of pictures kept and lost.
import ./flight { Flight }
import ./mission { Observation }
import ./plan { Plan }
import ./timing

pub type Outcome = kept | lost_to_firing | lost_to_safe_mode

// A picture is kept only if the craft is steady for every minute of it.
pub fn outcome(observation: Observation, flight: Flight) -> Outcome {
  claim (result == :kept) == every minute in observation.span.start..observation.span.end {
    flight.at(minute).mode == :steady
  }

  claim if result == :lost_to_firing {
    any minute in observation.span.start..observation.span.end {
      flight.at(minute).mode is :firing(_)
    }
  }

  claim if result == :lost_to_safe_mode {
    any minute in observation.span.start..observation.span.end {
      flight.at(minute).mode is :safe(_)
    }
  }

  for minute in observation.span.start..observation.span.end {
    match flight.at(minute).mode {
      :steady => continue
      :firing(_) => return :lost_to_firing
      :safe(_) => return :lost_to_safe_mode
    }
  }

  :kept
}

pub proof fn firings_spare_protected_observations(plan: Plan, observation: Observation) {
  require plan.mission.observations.has(observation) and observation.is_protected
  claim outcome(observation, flight.fly(plan)) != :lost_to_firing
}

// Unprotecting a picture doesn't excuse its loss, and protecting one doesn't add to the blame.
pub fn is_protected_loss(observation: Observation, flight: Flight) -> Bool {
  claim result
    == (observation.came_protected and any minute in observation.span.start..observation.span.end {
      flight.at(minute).mode != :steady
    })

  observation.came_protected and outcome(observation, flight) != :kept
}

pub data Tally { kept: Int = 0, lost: Int = 0, to_come: Int = 0 }

// An observation is counted when it ends.
pub fn tally(observations: [Observation], flight: Flight, now: Int) -> Tally {
  claim result.kept + result.lost + result.to_come == observations.size
  claim result.kept == observations.count(it => it.span.end <= now and outcome(it, flight) == :kept)
  claim result.lost == observations.count(it => it.span.end <= now and outcome(it, flight) != :kept)
  claim result.to_come == observations.count(it => it.span.end > now)
  claim if now >= timing.shift_minutes { result.to_come == 0 }

  var counts = Tally {}
  for observation in observations {
    if observation.span.end > now {
      counts.to_come += 1
    } else if outcome(observation, flight) == :kept {
      counts.kept += 1
    } else {
      counts.lost += 1
    }
  }

  counts
}
