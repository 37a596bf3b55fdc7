// The orbiter going round the Moon, with its next lap marked along its path.
import ../rules/activity { Activity, activity }
import ../rules/plan { firing_span }
import ../rules/timing { Span, degrees_a_minute, orbit_count, orbit_minutes }
import ../session
import ./pictures { Latest }
import ./scenery { Scenery, moon_radius, view_box }

// At this height the drawn shadow covers the same minutes as the simulated one.
const orbit_radius = 150.0

// A nudge of a few hundred meters would be invisible at its true size.
const pixels_a_meter = 0.02
const minutes_marked = 105

live doing = activity(session.mission, session.sample.mode, session.now)
live ahead = Span { start: session.now, end: session.now + minutes_marked }

pub view Orbit() {
  live lap = min(session.now / orbit_minutes + 1, orbit_count)

  <section class="orbit panel" aria-label="Orbit">
    <div class="layer"><Scenery/></div>
    <svg class="layer" viewBox={view_box} role="img" aria-label="The orbiter above the Moon">
      <circle class="planned-path" r={orbit_radius}/>
      <g
        class="nudged"
        transform="translate({shifted(session.sample.nudge.x)} {-shifted(session.sample.nudge.y)})"
      >
        <circle class="path" r={orbit_radius}/>
        <Marks/>
        <Orbiter/>
      </g>
    </svg>
    <header>
      <h2 class="eyebrow">"Orbit {@lap} of {orbit_count}"</h2>
      <p class="doing" class.alarm={@doing == :safe_mode}>{@doing.text()}</p>
    </header>
    <Latest/>
    <footer>
      <span class="lighting">
        if timing.is_sunlit(session.now) { "In sunlight" } else { "In shadow" }
      </span>
      <span class="nudge">"Orbit nudged {session.sample.nudge_meters()} m"</span>
    </footer>
  </section>
}

fn shifted(meters: Int) -> F64 { (F64(meters) * pixels_a_meter).round_to(2) }

view Marks() {
  for observation in session.mission.observations key observation.name {
    if observation.span.overlaps(@ahead) {
      <path class="mark" class.protected={observation.is_protected} d={arc(observation.span)}/>
    }
  }
  for start in session.plan.firings {
    if firing_span(start).overlaps(@ahead) { <path class="mark burn" d={arc(firing_span(start))}/> }
  }
  if session.proposal is some(start) and firing_span(start).overlaps(@ahead) {
    <path class="mark burn tentative" d={arc(firing_span(start))}/>
  }
}

// The part of a span that's in the coming lap, as an arc of the orbit.
fn arc(span: Span) -> Text {
  (from, to) = (max(span.start, @ahead.start), min(span.end, @ahead.end))
  is_long = if to - from > orbit_minutes / 2 { 1 } else { 0 }
  "M {point_at(from)} A {orbit_radius} {orbit_radius} 0 {is_long} 0 {point_at(to)}"
}

fn point_at(minute: Int) -> Text {
  angle = F64(timing.orbit_angle(minute)).to_radians()
  "{(orbit_radius * angle.cos()).to_fixed(1)} {(-orbit_radius * angle.sin()).to_fixed(1)}"
}

// It's drawn with its camera to the right. SVG's angles run clockwise, so ours are negated.
view Orbiter() {
  live angle = F64(timing.orbit_angle(session.now)) + session.fraction * F64(degrees_a_minute)

  <g
    class="orbiter"
    transform="rotate({-@angle}) translate({orbit_radius}) rotate({@angle - session.heading})"
  >
    if @doing is :observing(observation) { <Beam tilt={observation.tilt}/> }
    if session.sample.mode.is_burning(session.now) {
      <path class="plume" d="M -6 -7 l -22 -5 l 3 5 l -3 5 z M 6 7 l 22 -5 l -3 5 l 3 5 z"/>
    }
    if @doing == :safe_mode { <circle class="distress" r="36"/> }
    <path class="boom" d="M 0 -12 V 12 M -7 0 H -12"/>
    <path class="array" d="M -6 -32 h 12 v 21 h -12 z M -6 11 h 12 v 21 h -12 z"/>
    <path
      class="cells"
      d="M 0 -32 v 21 M 0 11 v 21 M -6 -25 h 12 M -6 -18 h 12 M -6 18 h 12 M -6 25 h 12"
    />
    <path class="dish" d="M -15 -6 q 7 6 0 12 z"/>
    <rect class="camera" x="6" y="-3" width="7" height="6" rx="1"/>
    <rect class="bus" x="-7" y="-7" width="14" height="14" rx="2"/>
  </g>
}

// The camera's view reaches the ground, or goes off into space if it's tilted past the limb.
view Beam(tilt: Int) {
  live angle = F64(tilt).to_radians()
  live miss = orbit_radius * @angle.sin()
  live reach = if @miss.abs() < moon_radius and tilt.abs() < 90 {
    orbit_radius * @angle.cos() - (moon_radius * moon_radius - @miss * @miss).sqrt() + 8.0
  } else {
    110.0
  }

  <path class="beam" d="M 13 0 L {@reach} {-@reach / 5.0} V {@reach / 5.0} Z"/>
}
