// Shows that a turn only redistributes momentum. The wheels' arrows are laid head to tail, and
// however they swing, they end at the same point.
import ../rules/timing
import ../rules/vector { Vector }
import ../rules/wheels { Wheel }
import ../session

// A wheel holds 0.01 N·m·s for each rpm, and leans at 45 degrees.
const newton_meter_seconds = 0.00707
const pixels_a_unit = 0.007

live craft = session.sample.craft

live cause = explain(
  session.sample.mode.is_burning(session.now),
  session.mission.turn_rate_at(session.now) != 0,
  timing.is_sunlit(session.now),
)

table explain(is_burning: Bool, is_turning: Bool, is_sunlit: Bool) -> Str {
  true  | _     | _     => "The thrusters are carrying momentum away."
  false | true  | true  => "Body and wheels trade spin, and add as arrows. Only sunlight changes the total."
  false | true  | false => "Body and wheels trade spin, and add as arrows. In the shadow, the total holds."
  false | false | true  => "Sunlight is adding momentum, and the wheels soak it up."
  false | false | false => "Nothing pushes in the shadow. The wheels trade momentum, and the total holds."
}

pub view Momentum() {
  live (x, y) = on_screen(@craft.momentum)

  <div class="momentum">
    <svg viewBox="-70 -70 140 140" role="img" aria-label="The wheels' momentum, added head to tail">
      <circle class="grid" r="68"/>
      <circle class="grid" r="34"/>
      <path class="grid" d="M -68 0 H 68 M 0 -68 V 68"/>
      <path class="sum" d="M 0 0 L {@x} {@y}"/>
      <g transform="rotate({-session.heading})">
        for wheel in Wheel.all { <Arrow wheel={wheel}/> }
      </g>
      <circle class="tip" cx={@x} cy={@y} r="4.5"/>
    </svg>
    <div>
      <dl>
        <div class="total">
          <dt>"Momentum"</dt><dd class="figure">{amount(@craft.momentum)}</dd>
        </div>
        <div>
          <dt>"In the wheels"</dt><dd class="figure">{amount(@craft.speeds.momentum())}</dd>
        </div>
        <div><dt>"In the body"</dt><dd class="figure">{amount(@craft.body)}</dd></div>
      </dl>
      <p>{@cause}</p>
    </div>
  </div>
}

view Arrow(wheel: Wheel) {
  live (from_x, from_y) = on_screen(sum_of_first(Int(wheel)))
  live (to_x, to_y) = on_screen(sum_of_first(Int(wheel) + 1))

  <line class="arrow wheel-{wheel.name}" x1={@from_x} y1={@from_y} x2={@to_x} y2={@to_y}/>
}

// What the first few wheels hold in the orbit's plane, along the craft's own axes.
fn sum_of_first(count: Int) -> Vector {
  var sum = Vector {}
  for wheel in Wheel.all[..count] {
    sum = sum.plus(Vector { x: @craft.speeds.of(wheel) }.rotated(wheel.bearing))
  }

  sum
}

fn on_screen(momentum: Vector) -> (F64, F64) {
  ((F64(momentum.x) * pixels_a_unit).round_to(1), (F64(-momentum.y) * pixels_a_unit).round_to(1))
}

fn amount(momentum: Vector) -> Text {
  "{(momentum.length() * newton_meter_seconds).to_fixed(1)} N·m·s"
}
