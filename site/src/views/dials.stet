// A dial for each wheel, with the button that fails it.
import ../rules/advice { caution_rpm }
import ../rules/wheels { Wheel, limit_rpm }
import ../session
import ./momentum { Momentum }

// The needle swings this far either side of the top, for a wheel at its limit.
const sweep_degrees = 140.0
const dial_radius = 44.0

// A rotor is drawn far slower than it spins, or it would be a blur.
const degrees_an_rpm_minute = 0.012

pub view Wheels() {
  <section class="wheels panel" aria-label="Reaction wheels">
    <header>
      <h2 class="eyebrow">"Reaction wheels"</h2>
      <small>"rpm, limit ±{limit_rpm.with_commas()}"</small>
    </header>
    <div class="dials">
      for wheel in Wheel.all { <Dial wheel={wheel}/> }
    </div>
    <Momentum/>
  </section>
}

view Dial(wheel: Wheel) {
  live rpm = session.sample.craft.speeds.of(wheel)
  live has_failed = session.plan.failure?.wheel == wheel
  live past_turns = session.flight.samples[..session.now].sum(it => it.craft.speeds.of(wheel))
  live spin = (F64(@past_turns) + F64(@rpm) * session.fraction) * degrees_an_rpm_minute

  <div
    class="dial wheel-{wheel.name}"
    class.failed={@has_failed}
    class.hot={@rpm.abs() >= caution_rpm}
  >
    <svg viewBox="-50 -50 100 92" role="img" aria-label="Wheel {wheel.label}">
      <path class="track" d={arc(-limit_rpm, limit_rpm)}/>
      <path class="caution" d={arc(-limit_rpm, -caution_rpm) + arc(caution_rpm, limit_rpm)}/>
      <path class="level" d={arc(min(@rpm, 0), max(@rpm, 0))}/>
      <g class="rotor" transform="rotate({@spin.floor_mod(360.0).to_fixed(1)})">
        <circle class="tire" r="29"/>
        <path d="M 0 0 V -27 M 0 0 L 23.4 13.5 M 0 0 L -23.4 13.5"/>
      </g>
      <circle class="hub" r="13"/>
      <text y="5.5">{wheel.label}</text>
    </svg>
    <span class="rpm figure">{@rpm.with_commas()}</span>
    if @has_failed {
      <span class="dead">"Failed"</span>
    } else {
      <button
        class="small ghost"
        aria-label="Fail wheel {wheel.label}"
        disabled={session.plan.failure is not none or session.is_over}
        on.click={session.fail_wheel(wheel)}
      >
        "Fail it"
      </button>
    }
  </div>
}

fn arc(from_rpm: Int, to_rpm: Int) -> Text {
  is_long = if angle_of(to_rpm) - angle_of(from_rpm) > 180.0 { 1 } else { 0 }
  "M {point_of(from_rpm)} A {dial_radius} {dial_radius} 0 {is_long} 1 {point_of(to_rpm)} "
}

fn angle_of(rpm: Int) -> F64 { F64(rpm) / F64(limit_rpm) * sweep_degrees }

fn point_of(rpm: Int) -> Text {
  angle = angle_of(rpm).to_radians()
  "{(dial_radius * angle.sin()).to_fixed(1)} {(-dial_radius * angle.cos()).to_fixed(1)}"
}
