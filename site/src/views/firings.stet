// The timeline's row of firings, accepted and proposed, and the two ways to add one of your own.
import icons { Icon }
import widgets/toasts
import ../rules/choices { placed }
import ../rules/plan { firing_span }
import ../rules/tags { tag_lines }
import ../rules/timing { clock_text, shift_minutes }
import ../session
import ./answer { Answer }
import ./axis { Stretch }
import ./handle { Handle }

// In pixels, from the top of the row to the bottom of the tags in a line.
fn depth(line: Int) -> Int { 28 + 31 * line }

pub view Firings() {
  // A click alone won't do. One is sent to the row even for a press that slides onto a tag or off
  // one, and its position is cut to a whole pixel, which can be a minute early.
  var was_pressed_on_bare_row = false
  var let_go_at: Int? = none

  live starts = session.plan.firings + if session.proposal is some(start) { [start] } else { [] }
  live lines = tag_lines(@starts)

  fn let_go(event: PointerEvent) {
    minute = (event.x / event.width * F64(shift_minutes)).round().to_int_clamped()
    @let_go_at = if @was_pressed_on_bare_row and event.target_is_self { minute } else { none }
  }

  fn click(event: PointerEvent) {
    minute = @let_go_at.take() else return
    if event.target_is_self and event.click_count <= 1 { add_at(minute) }
  }

  // Clicking in the row is for a pointer. With a keyboard, the button beside it adds a firing.
  <div
    id="firings"
    role="presentation"
    style.height="{depth(@lines.values().max() else 0)}px"
    on.pointerdown={@was_pressed_on_bare_row = event.target_is_self}
    on.pointerup={let_go(event)}
    on.click={click(event)}
  >
    for index, start in session.plan.firings key index {
      <Accepted index={index} start={start} line={@lines[start]}/>
    }
    if session.proposal is some(start) { <Proposed start={start} line={@lines[start]}/> }
  </div>
}

const no_room_left = "There's no room left for another firing."

fn add_at(minute: Int) {
  if minute < session.now {
    toasts.show("That time has passed. Choose one to the right of the white line.", kind: :warning)
    return
  }

  match placed(session.shift.firing_choices(), minute) {
    :at(start) => _ = session.add_firing(start)
    :too_far(start) => toasts.show(
      "No room for a firing near {clock_text(minute)}. The nearest is at {clock_text(start)}.",
      kind: :warning,
    )
    :no_room => toasts.show(no_room_left, kind: :warning)
  }
}

const fire_tip = "Add a firing of your own now, or click in this row for a later one"

pub view FireButton() {
  <Answer
    class="add small ghost"
    aria-label="Add a firing"
    data-tip={if session.is_over { none } else { fire_tip }}
    disabled={session.is_over}
    on.answer={add_soonest()}
  >
    <Icon name={icons.plus}/>"Fire"
  </Answer>
}

fn add_soonest() {
  if session.shift.firing_choices().min() is some(start) and session.add_firing(start) {
    if start != session.now {
      toasts.show("No room now, so the firing is at {clock_text(start)}.")
    }
  } else {
    toasts.show(no_room_left, kind: :warning)
  }
}

view Proposed(start: Int, line: Int) {
  <Stretch class="firing proposed" span={firing_span(start)} style.height="{depth(line)}px">
    <div class="tag">
      <Handle
        label="Proposed firing time"
        start={start}
        choices={session.shift.proposal_choices()}
        on.move={session.move_proposal(value)}
        on.dismiss={session.skip()}
      />
    </div>
  </Stretch>
}

view Accepted(index: Int, start: Int, line: Int) {
  live is_called_off = session.flight.at(start).mode != :firing(start)
  live tip: Text? = if @is_called_off { "Safe mode calls this firing off." } else { none }
  live can_change = session.plan.can_change(index, session.now)

  <Stretch
    class="firing accepted"
    class.called-off={@is_called_off}
    span={firing_span(start)}
    style.height="{depth(line)}px"
  >
    <div class="tag" class.done={not @can_change}>
      if @can_change {
        <Handle
          label="Time of firing {index + 1}"
          tip={@tip}
          start={start}
          choices={session.shift.firing_choices(moving: index)}
          on.move={session.move_firing(index, value)}
          on.dismiss={session.cancel_firing(index)}
        />
        <Answer
          class="plain"
          aria-label="Cancel the firing at {clock_text(start)}"
          on.answer={session.cancel_firing(index)}
        >
          <Icon name={icons.x}/>
        </Answer>
      } else {
        <span class="figure" data-tip={@tip} tabindex={if @is_called_off { 0 } else { none }}>
          {clock_text(start)}
        </span>
      }
    </div>
  </Stretch>
}
