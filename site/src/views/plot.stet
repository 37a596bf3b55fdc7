// Fuel spent against pictures kept, with a dot for each way of flying the shift.
import ../results { Contender }
import ../rules/names { Spot, name_offsets }
import ../session

const left = 34.0
const right = 440.0
const top = 24.0
const bottom = 170.0

live figures = results.contenders.map(contender => contender.figures)
live most_grams = ((@figures.map(it => it.fuel.units).max() else 0) / 1000 + 1) * 100
live most_kept = session.mission.observations.size
live fewest_kept = @figures.map(it => it.kept).min() else 0

// This leaves room for a name under the lowest dot.
live least_kept = @fewest_kept - max((@most_kept - @fewest_kept).ceil_div(4), 1)

fn x_of(grams: F64) -> F64 {
  (left + (right - left) * grams / F64(@most_grams)).round_to(1)
}

fn y_of(kept: Int) -> F64 {
  (bottom - (bottom - top) * F64(kept - @least_kept) / F64(@most_kept - @least_kept)).round_to(1)
}

pub view Plot() {
  live tries = results.contenders.filter(it => it.pilot == :earlier)
  live named = results.contenders.filter(it => it.pilot != :earlier)
  live offsets = name_offsets(@named.map(it => spot_of(it)))

  <svg
    viewBox="0 0 464 206"
    role="img"
    aria-label="Fuel spent against pictures kept, as in the table below"
  >
    <Axes/>
    for contender in @tries.reversed() key contender.name {
      <Dot contender={contender} offset={4}/>
    }
    for index, contender in reverse @named key contender.name {
      <Dot contender={contender} offset={@offsets[index]}/>
    }
  </svg>
}

view Axes() {
  live gram_step = (@most_grams / 100).ceil_div(8) * 100
  live picture_step = (@most_kept - @least_kept).ceil_div(5)

  for step in 0..=@most_grams / @gram_step {
    x = x_of(F64(step * @gram_step))
    <path class="grid" d="M {x} {top} V {bottom}"/>
    <text x={x} y={bottom + 15.0}>{step * @gram_step}</text>
  }
  for step in 0..=(@most_kept - @least_kept) / @picture_step {
    kept = @most_kept - step * @picture_step
    if kept < 0 { continue }
    <path class="grid" d="M {left} {y_of(kept)} H {right}"/>
    <text x={left - 12.0} y={y_of(kept) + 4.0}>{kept}</text>
  }
  <text x={(left + right) / 2.0} y="203">"Fuel spent, in grams"</text>
  <text transform="translate(9 {(top + bottom) / 2.0}) rotate(-90)">"Pictures kept"</text>
  <text class="hint" x={left + 6.0} y={top + 15.0}>"↖ better"</text>
}

// The trainee's name goes above if it can, so that it can be told from a dot in the same place.
fn spot_of(contender: Contender) -> Spot {
  Spot {
    x: x_of(grams_of(contender)).round().to_int_clamped(),
    y: y_of(contender.figures.kept).round().to_int_clamped(),
    letters: contender.label.char_count(),
    prefers_above: contender.pilot == :trainee,
  }
}

fn grams_of(contender: Contender) -> F64 { F64(contender.figures.fuel.units) / 10.0 }

// The trainee's is a ring. `offset` is how far down its label goes.
view Dot(contender: Contender, offset: Int) {
  live x = x_of(grams_of(contender))

  <g
    class="dot by-{contender.pilot.name}"
    transform="translate({@x} {y_of(contender.figures.kept)})"
  >
    <circle r={if contender.pilot is :trainee | :earlier { 8 } else { 5 }}/>
    <text y={offset}>{contender.label}</text>
  </g>
}
