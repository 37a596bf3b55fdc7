// How the trainee's plan comes out, beside the other ways of flying the same shift.
import ./rules/missions
import ./rules/score { Score, always_accepting, never_firing, score }
import ./session

pub type Pilot = trainee | console | nobody

pub data Contender { name: Text, pilot: Pilot, score: Score }

// The others fly the mission as it was handed over, and suffer the same failure at the same time.
live original = missions.all[session.mission_index]
live failure = session.plan.failure

pub live trainee = score(session.mission, session.flight)
pub live console = always_accepting(@original, @failure)
live nobody = never_firing(@original, @failure)

pub live contenders: List<Contender> = [
  Contender {
    name: if session.is_over { "You" } else { "Your plan" },
    pilot: :trainee,
    score: @trainee,
  },
  Contender { name: "Always accept", pilot: :console, score: @console },
  Contender { name: "Never fire", pilot: :nobody, score: @nobody },
]
