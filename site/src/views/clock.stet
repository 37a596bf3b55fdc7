// The clock, and the buttons that run it.
import icons { Icon }
import ../rules/timing { clock_text }
import ../session { Pace }
import ./answer { Answer }

pub view Clock() {
  <div class="clock">
    <button class="run" disabled={session.is_over} on.click={session.toggle_clock()}>
      if session.is_running {
        <Icon name={icons.pause}/>"Pause"
      } else {
        <Icon name={icons.play}/>"Run"
      }
    </button>
    <Answer disabled={session.is_over or session.is_holding} on.answer={session.jump_ahead()}>
      <Icon name={icons.skip_forward}/>"Next decision"
    </Answer>
    <Answer disabled={session.is_over} on.answer={session.open_planner()}>
      <Icon name={icons.route}/>"Plan the rest"
    </Answer>
    <span class="time figure" role="timer" aria-label="Shift clock">{clock_text(session.now)}</span>
    <div class="segmented" role="group" aria-label="Pace">
      for pace in Pace.all {
        <button aria-pressed={pace == session.pace} on.click={session.set_pace(pace)}>
          {pace.label}
        </button>
      }
    </div>
    if session.is_holding {
      <span class="holding">"Holding for your answer"</span>
    }
  </div>
}
