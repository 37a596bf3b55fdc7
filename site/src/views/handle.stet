// A firing's handle on the timeline, which is moved by dragging or with the arrow keys.
import page
import ../rules/choices { nearest, stepped }
import ../rules/plan { firing_span }
import ../rules/timing { clock_text, shift_minutes }
import ../session

// Where the firing and the pointer were when the handle was grabbed.
data Grab { start: Int, pointer_id: Int, pointer_x: F64, minutes_a_pixel: F64 }

// `choices` are the minutes that it may start at. The moves are sent as they're made, so that the
// projection follows the pointer, and a drag that's interrupted moves it back.
pub view Handle(
  label: Str,
  start: Int,
  choices: [Int],
  tip: Text? = none,
  on.move: Int,
  on.dismiss,
) {
  var grab: Grab? = none

  fn begin(event: PointerEvent) {
    if event.button != 0 or @grab is not none { return }
    lane = page.rect("#firings") else return
    session.pause()
    @grab = Grab {
      start,
      pointer_id: event.id,
      pointer_x: event.client_x,
      minutes_a_pixel: F64(shift_minutes) / lane.width,
    }
  }

  fn follow(event: PointerEvent) {
    held = @grab else return
    if event.id != held.pointer_id { return }
    distance = ((event.client_x - held.pointer_x) * held.minutes_a_pixel).round().to_int_clamped()
    move_to(nearest(choices, held.start + distance))
  }

  fn abandon() { move_to(@grab.take()?.start) }

  fn move_to(minute: Int?) {
    if minute is some(chosen) and chosen != start { on.move(chosen) }
  }

  fn press(event: KeyEvent) {
    stride = if event.shift { 10 } else { 1 }
    match event.key {
      "ArrowLeft" | "ArrowDown" => move_to(stepped(choices, start, -stride))
      "ArrowRight" | "ArrowUp" => move_to(stepped(choices, start, stride))
      "Home" => move_to(choices.min())
      "End" => move_to(choices.max())
      "Escape" => abandon()
      "Delete" | "Backspace" if not event.repeat => {
        @grab = none
        on.dismiss()
      }
      // A shortcut can bring up another proposal, which the drag mustn't go on to move.
      key if key.char_count() == 1 => {
        @grab = none
        return
      }
      else => return
    }

    event.prevent_default()
  }

  <div
    class="handle figure"
    class.held={@grab is not none}
    role="slider"
    tabindex="0"
    aria-label={label}
    data-tip={tip}
    aria-valuemin={choices.min() else start}
    aria-valuemax={choices.max() else start}
    aria-valuenow={start}
    aria-valuetext={firing_span(start).text()}
    on.pointerdown={begin(event)}
    on.pointermove={follow(event)}
    on.pointerup={if event.id == @grab?.pointer_id { @grab = none }}
    on.pointercancel={abandon()}
    on.keydown={press(event)}
  >
    {clock_text(start)}
  </div>
}
