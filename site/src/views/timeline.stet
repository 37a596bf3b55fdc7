// The whole shift from left to right: the observations, the wheels' speeds and the firings.
import ../rules/timing { clock_text, shift_minutes }
import ../session
import ./axis { percent }
import ./chart { Chart }
import ./clock { Clock }
import ./firings { FireButton, Firings }
import ./schedule { Schedule }

// In pixels. On a narrower screen the timeline scrolls sideways. `tags.tag_minutes` depends on it.
const least_width = 860
const minutes_between_scrolls = 15

pub view Timeline() {
  live period = session.now / minutes_between_scrolls

  task follow_the_clock {
    restart on @period

    Window.scroll("timeline-scroller", session.now * least_width / shift_minutes - 30, 0)
  }

  <section class="timeline panel" aria-label="Timeline">
    <header><Clock/><Legend/></header>
    <div id="timeline-scroller" class="scroller">
      <div class="rows" style.min-width="{least_width}px">
        <div class="hours figure">
          for minute in 0..shift_minutes by 60 {
            <span style.left="{percent(F64(minute))}%">{clock_text(minute)}</span>
          }
        </div>
        <div class="lane"><span class="lane-name">"Science"</span><Schedule/></div>
        <Chart/>
        <div><FireButton/><Firings/></div>
        <div class="cursor" style.left="{percent(F64(session.now) + session.fraction)}%"></div>
      </div>
    </div>
  </section>
}

view Legend() {
  <ul class="legend" aria-label="Key">
    <li><i class="key-line"></i>"As planned"</li>
    <li><i class="key-line dashed"></i>"If you accept"</li>
    <li><i class="key-box key-protected"></i>"Protected"</li>
    <li><i class="key-box key-routine"></i>"Routine"</li>
    <li><i class="key-box key-shadow"></i>"Shadow"</li>
  </ul>
}
