// How the trainee's plan comes out, beside the other ways of flying the same shift.
import fields
import ./rules/flight { fly }
import ./rules/logbook { Entry, Figures }
import ./rules/missions
import ./rules/planner { flown_alone }
import ./rules/score { Score, always_accepting, never_firing, score }
import ./rules/timing { clock_text }
import ./session

pub type Pilot = trainee | console | nobody | planner | earlier

// `label` is what's written by its dot on the plot.
pub data Contender { name: Text, label: Text, pilot: Pilot, figures: Figures }
pub Contender is fields.Fields

// The others fly the mission as it was handed over, and suffer the same failure at the same time.
live original = missions.all[session.mission_index]
live failure = session.plan.failure

pub live trainee = score(session.mission, session.flight)
pub live console = always_accepting(@original, @failure)
live nobody = never_firing(@original, @failure)

// The planner's result would give the answer away, and takes a while, so it waits for the end.
pub live planners_plan = if session.is_over { flown_alone(@original, @failure) } else { none }
pub live planner = @planners_plan.map(plan => score(plan.mission, fly(plan)))

// A shift that has just ended is in the logbook too, and is only shown once.
live earlier =
  session.tries.filter(entry => not session.is_over or entry.attempt != session.attempt)

pub live contenders: List<Contender> = [
  named(if session.is_over { "You" } else { "Your plan" }, :trainee, @trainee),
  named("Always accept", :console, @console),
  named("Never fire", :nobody, @nobody),
]
  + (if @planner is some(result) { [named("Planner", :planner, result)] } else { [] })
  + @earlier.map(entry => from_logbook(entry))

fn named(name: Str, pilot: Pilot, result: Score) -> Contender {
  Contender { name, label: name, pilot, figures: Figures.of(result) }
}

fn from_logbook(entry: Entry) -> Contender {
  handicap = entry.attempt.failure.map(it => ", no {it.wheel.label} from {clock_text(it.minute)}")
  help = if entry.attempt.is_helped { ", with help" } else { "" }
  Contender {
    name: "Try {entry.number}{handicap else ""}{help}",
    label: "{entry.number}",
    pilot: :earlier,
    figures: entry.attempt.figures,
  }
}
