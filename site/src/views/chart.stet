// The wheels' speeds through the shift: as flown, as projected, and as the proposal would make
// them.
import ../rules/advice { caution_rpm }
import ../rules/flight { Flight }
import ../rules/timing { Span, clock_text, orbit_count, orbit_minutes, shadow, shift_minutes }
import ../rules/wheels { Wheel, limit_rpm }
import ../session
import ./axis { Stretch, percent }

const top_rpm = 6600

// The projection that's drawn in full ends at the first limit. After that it's only a faint guess.
live projected = Span { start: 0, end: session.limit else shift_minutes }
live previewed = preview_span()

fn preview_span() -> Span? {
  start = try session.proposal
  Span { start, end: (try session.preview).next_limit(start) else shift_minutes }
}

pub view Chart() {
  <div class="chart">
    for orbit in 0..orbit_count {
      start = orbit * orbit_minutes
      <Stretch class="shade" span={Span { start: start + shadow.start, end: start + shadow.end }}/>
    }
    for observation in session.mission.observations key observation.name {
      if observation.is_protected { <Stretch class="keep-out" span={observation.span}/> }
    }
    <SafeModes/>
    <svg
      viewBox="0 {-top_rpm} {shift_minutes} {2 * top_rpm}"
      preserveAspectRatio="none"
      role="img"
      aria-label="Wheel speeds through the shift"
    >
      <path class="zero" d="M 0 0 H {shift_minutes}"/>
      <path class="caution-line" d={level_lines(caution_rpm)}/>
      <path class="limit-line" d={level_lines(limit_rpm)}/>
      <Projections/>
      <clipPath id="flown"><rect y={-top_rpm} width={session.now} height={2 * top_rpm}/></clipPath>
      <g class="flown" clip-path="url(#flown)">
        <Traces flight={session.flight} span={Span { start: 0, end: shift_minutes }}/>
      </g>
    </svg>
    for rpm in [limit_rpm, 0, -limit_rpm] {
      <span class="tick figure" style.top="{height_of(rpm)}%">{rpm.with_commas()}</span>
    }
    if session.plan.failure is some(failure) {
      <div class="failure wheel-{failure.wheel.name}" style.left="{percent(F64(failure.minute))}%">
        <span>"{failure.wheel.label} failed"</span>
      </div>
    }
    if session.limit is some(minute) { <LimitFlag minute={minute}/> }
  </div>
}

view Projections() {
  <g class="projected"><Traces flight={session.flight} span={@projected}/></g>
  if session.preview is some(preview) and @previewed is some(span) {
    <g class="previewed"><Traces flight={preview} span={span}/></g>
    <g class="beyond"><Traces flight={preview} span={rest_after(span)}/></g>
  } else {
    <g class="beyond"><Traces flight={session.flight} span={rest_after(@projected)}/></g>
  }
}

fn rest_after(span: Span) -> Span { Span { start: span.end, end: shift_minutes } }

view Traces(flight: Flight, span: Span) {
  for wheel in Wheel.all {
    <path class="trace wheel-{wheel.name}" d={trace_of(flight, wheel, span)}/>
  }
}

fn trace_of(flight: Flight, wheel: Wheel, span: Span) -> Text {
  var path = "M"
  for minute in span.start..=span.end {
    path.add(" {minute},{-flight.at(minute).craft.speeds.of(wheel)}")
  }

  path
}

fn level_lines(rpm: Int) -> Text { "M 0 {rpm} H {shift_minutes} M 0 {-rpm} H {shift_minutes}" }

fn height_of(rpm: Int) -> F64 { (50.0 - F64(rpm) * 50.0 / F64(top_rpm)).round_to(2) }

// Those that have begun, and the coming one if no proposal stands in its way.
view SafeModes() {
  for unloading in session.unloadings key unloading.span.start {
    start = unloading.span.start
    is_certain =
      unloading.has_begun(session.now) or (start == session.limit and session.proposal is none)
    if unloading.kind == :safe_mode and is_certain {
      <Stretch class="safe-mode" span={unloading.span}>"Safe mode"</Stretch>
    }
  }
}

view LimitFlag(minute: Int) {
  live speeds = session.flight.at(minute).craft.speeds

  <div
    class="limit-flag"
    class.flipped={minute > shift_minutes * 3 / 4}
    style.left="{percent(F64(minute))}%"
    style.top="{height_of(@speeds.of(@speeds.fastest()))}%"
  >
    <span>"{@speeds.fastest().label} at limit {clock_text(minute)}"</span>
  </div>
}
