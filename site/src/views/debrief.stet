// What the console says once the shift is over.
import icons { Icon }
import widgets/toasts
import ../results
import ../rules/science { is_protected_loss }
import ../rules/score { Score, Verdict }
import ../rules/timing { clock_text }
import ../session
import ./answer { Answer }

table headline(verdict: Verdict) -> Str {
  :better => "You beat the console"
  :same   => "Level with the console"
  :trade  => "A different trade"
  :worse  => "The console did better"
}

pub view Debrief() {
  live verdict = results.trainee.against(results.console)

  <h2 class="eyebrow">"Shift complete"</h2>
  <p class="headline verdict-{@verdict.name}">{headline(@verdict)}</p>
  <p class="reason">
    "You kept {summary(results.trainee, "lost")}. "
    "Accepting every proposal keeps {summary(results.console, "loses")}."
  </p>
  if results.planner is some(result) and results.planners_plan is some(plan) {
    <p class="planners-result">
      "The planner keeps {summary(result, "loses")}. "
      "It fires at {listed(plan.firings.map(start => clock_text(start)))}."
    </p>
  }
  if session.is_helped { <p>"You had the planner's help."</p> }
  <p class="muted">{hint()}</p>
  <div class="answers">
    <Answer class="primary" on.answer={session.start_over()}>
      <Icon name={icons.rotate_ccw}/>"Fly it again"
    </Answer>
    if not session.shift.flown_firings().is_empty() {
      <Answer on.answer={keep_firings()}><Icon name={icons.flame}/>"Keep my firings"</Answer>
    }
  </div>
}

fn keep_firings() {
  flown = session.shift.flown_firings()
  session.keep_firings()
  carried = session.plan.firings
  toasts.show("{carried.size.with_noun("firing", "firings")} carried over")

  left_out = flown.filter(start => not carried.has(start))
  if not left_out.is_empty() {
    toasts.show(why_left_out(left_out), kind: :warning, duration: 15s)
  }
}

fn why_left_out(starts: [Int]) -> Text {
  times = listed(starts.map(start => clock_text(start)))
  if starts.size == 1 {
    "The firing at {times} was left out, since it overlaps an observation that's protected again."
  } else {
    "The firings at {times} were left out, since each overlaps an observation that's protected again."
  }
}

fn summary(score: Score, verb: Str) -> Text {
  kept = "{score.kept.with_noun("picture", "pictures")} on {score.fuel} g"
  if score.protected_lost == 0 { return kept }
  "{kept}, and {verb} {score.protected_lost.with_noun("protected picture", "protected pictures")}"
}

fn hint() -> Text {
  if results.trainee.safe_modes > 0 {
    "Safe mode is the costly way to unload. One firing before the limit is cheaper, even over a picture."
  } else if results.trainee.protected_lost > results.console.protected_lost {
    "{what_was_given_up()} Try firing in a gap, or over a routine picture."
  } else if results.trainee.against(results.console) != :better {
    "Try running the wheels closer to their limit, and watch how the fuel changes as a firing moves."
  } else if session.plan.failure is none {
    "Now fail a wheel early in the shift, and see if you can do it on three."
  } else {
    "And you did it after losing a wheel."
  }
}

fn what_was_given_up() -> Text {
  names = session.mission.observations
    .filter(it => is_protected_loss(it, session.flight))
    .map(it => it.name)
  verb = if names.size == 1 { "was" } else { "were" }
  "You gave up {listed(names)}, which {verb} protected when the mission was handed over."
}

fn listed(items: [Text]) -> Text {
  last = items.size - 1
  if last == 0 { items[0] } else { "{items[..last].join(", ")} and {items[last]}" }
}
