// The proposed firing, what it would cost, and the buttons that answer it.
import icons { Icon }
import ../rules/advice { can_be_put_off, relief }
import ../rules/choices { stepped }
import ../rules/flight { Flight }
import ../rules/plan { firing_span }
import ../rules/timing { clock_text }
import ../rules/unloading { spoiled_by }
import ../session
import ./answer { Answer }
import ./wording { picture_names, reaches_limit, touches_limit }

const step_minutes = 5

pub view Proposal() {
  live is_as_adopted = session.sitting.is_as_adopted()

  start = session.proposal else return
  preview = session.preview else return
  limit = session.limit else return

  <h2 class="eyebrow">
    if session.is_holding { "The clock is holding for your answer" } else { "Proposed firing" }
  </h2>
  <p class="headline figure">{firing_span(start).text()}</p>
  <p class="reason">{reason(preview, start, limit)}</p>
  if @is_as_adopted {
    <p class="adopted">
      "The plan that you adopted skips this, and lets safe mode begin at {clock_text(limit)}."
    </p>
  }
  <Costs start={start} preview={preview}/>

  <div class="answers">
    <Answer class="accept" class.primary={not @is_as_adopted} on.answer={session.accept()}>
      "Accept"
    </Answer>
    <Step start={start} distance={-step_minutes}><Icon name={icons.chevron_left}/>"Earlier"</Step>
    <Step start={start} distance={step_minutes}>"Later"<Icon name={icons.chevron_right}/></Step>
    <Answer class={if @is_as_adopted { "primary" } else { "ghost" }} on.answer={session.skip()}>
      "Skip"
    </Answer>
  </div>
}

fn reason(preview: Flight, start: Int, limit: Int) -> Text {
  coming = reaches_limit(limit)
  match relief(preview, start, limit) {
    :heads_off => "Wheel {coming}. This heads it off."
    :touches_limit(minute) => "Without this firing, wheel {coming}. "
      + "This heads off safe mode, but wheel {touches_limit(preview, minute)}."
    :too_early if can_be_put_off(session.plan, session.flight, session.now, limit) =>
      "Wheel {coming}. This is too early to head it off."
    :too_early =>
      "Wheel {coming}. No gap is late enough to head it off. Unprotect a later observation."
  }
}

view Costs(start: Int, preview: Flight) {
  live firing = preview.unloading(:firing, start)
  live spoiled = spoiled_by(@firing.span, session.mission.observations)
  live next_limit = preview.next_limit(start).map(minute => clock_text(minute))

  <dl class="costs">
    <div><dt>"Fuel"</dt><dd>"{@firing.fuel} g"</dd></div>
    <div><dt>"Orbit nudge"</dt><dd>"{@firing.nudge} m"</dd></div>
    <div>
      <dt>"Spoils"</dt>
      <dd class.spoils={not @spoiled.is_empty()}>{picture_names(@spoiled)}</dd>
    </div>
    <div><dt>"Next limit"</dt><dd>{@next_limit else "None this shift"}</dd></div>
  </dl>
}

view Step(start: Int, distance: Int, children: view()) {
  live target = stepped(session.shift.proposal_choices(), start, distance)

  <button
    class="step"
    disabled={@target is none}
    on.click={if @target is some(minute) { session.move_proposal(minute) }}
  >
    children()
  </button>
}
