// What the console says once the shift is over.
import icons { Icon }
import ../results
import ../rules/science { is_protected_loss }
import ../rules/score { Score, Verdict }
import ../session
import ./answer { Answer }

table headline(verdict: Verdict) -> Str {
  :better => "You beat the console"
  :same   => "Level with the console"
  :trade  => "A different trade"
  :worse  => "The console did better"
}

pub view Debrief() {
  live verdict = results.trainee.against(results.console)

  <h2 class="eyebrow">"Shift complete"</h2>
  <p class="headline verdict-{@verdict.name}">{headline(@verdict)}</p>
  <p class="reason">
    "You kept {summary(results.trainee, "lost")}. "
    "Accepting every proposal keeps {summary(results.console, "loses")}."
  </p>
  if session.is_helped { <p>"You had the planner's help."</p> }
  <p class="muted">{hint()}</p>
  <div class="answers">
    <Answer class="primary" on.answer={session.start_over()}>
      <Icon name={icons.rotate_ccw}/>"Fly it again"
    </Answer>
  </div>
}

fn summary(score: Score, verb: Str) -> Text {
  kept = "{score.kept.with_noun("picture", "pictures")} on {score.fuel} g"
  if score.protected_lost == 0 { return kept }
  "{kept}, and {verb} {score.protected_lost.with_noun("protected picture", "protected pictures")}"
}

fn hint() -> Text {
  if results.trainee.safe_modes > 0 {
    "Safe mode is the costly way to unload. One firing before the limit is cheaper, even over a picture."
  } else if results.trainee.protected_lost > results.console.protected_lost {
    "{what_was_given_up()} Try firing in a gap, or over a routine picture."
  } else if results.trainee.against(results.console) != :better {
    "Try running the wheels closer to their limit, and watch how the fuel changes as a firing moves."
  } else if session.plan.failure is none {
    "Now fail a wheel early in the shift, and see if you can do it on three."
  } else {
    "And you did it after losing a wheel."
  }
}

fn what_was_given_up() -> Text {
  names = session.mission.observations
    .filter(it => is_protected_loss(it, session.flight))
    .map(it => it.name)
  last = names.size - 1
  subject = if last == 0 {
    "{names[0]}, which was"
  } else {
    "{names[..last].join(", ")} and {names[last]}, which were"
  }

  "You gave up {subject} protected when the mission was handed over."
}
