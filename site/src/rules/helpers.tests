// Small missions whose answers can be worked out by hand.
import ./mission { Mission, Observation }
import ./plan { Plan }
import ./timing { Span }
import ./vector { Vector }

pub fn look(start: Int, end: Int, is_protected: Bool = false, tilt: Int = 0) -> Observation {
  Observation {
    name: "At {start}",
    subject: :crater,
    span: Span { start, end },
    tilt,
    is_protected,
    came_protected: is_protected,
  }
}

// All four wheels gain 100 rpm in each sunlit minute, so they reach their limit at minute 60.
pub fn steady_climb(observations: [Observation]) -> Mission {
  Mission {
    title: "Test",
    briefing: "",
    momentum: Vector {},
    sunlight: Vector { z: 400 },
    observations,
  }
}

pub fn plan_with(mission: Mission, firings: [Int]) -> Plan {
  var plan = Plan(mission)
  for start in firings { expect plan.add(start, 0) }
  plan
}
