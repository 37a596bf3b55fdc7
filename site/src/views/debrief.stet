// What the console says once the shift is over.
import icons { Icon }
import ../results
import ../rules/score { Score, Verdict }
import ../session
import ./answer { Answer }

table headline(verdict: Verdict) -> Str {
  :better => "You beat the console"
  :same   => "Level with the console"
  :trade  => "A different trade"
  :worse  => "The console did better"
}

pub view Debrief() {
  live verdict = results.trainee.against(results.console)

  <h2 class="eyebrow">"Shift complete"</h2>
  <p class="headline verdict-{@verdict.name}">{headline(@verdict)}</p>
  <p class="reason">
    "You kept {summary(results.trainee)}. Accepting every proposal keeps {summary(results.console)}."
  </p>
  <p class="muted">{hint()}</p>
  <div class="answers">
    <Answer class="primary" on.answer={session.start_over()}>
      <Icon name={icons.rotate_ccw}/>"Fly it again"
    </Answer>
  </div>
}

fn summary(score: Score) -> Text {
  "{score.kept.with_noun("picture", "pictures")} on {score.fuel} g"
}

fn hint() -> Str {
  if results.trainee.safe_modes > 0 {
    "Safe mode is the costly way to unload. One firing before the limit is cheaper, even over a picture."
  } else if results.trainee.against(results.console) != :better {
    "Try running the wheels closer to their limit, and watch how the fuel changes as a firing moves."
  } else if session.plan.failure is none {
    "Now fail a wheel early in the shift, and see if you can do it on three."
  } else {
    "And you did it after losing a wheel."
  }
}
