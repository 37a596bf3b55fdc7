// Makes up the picture that an observation brings back. The ground is drawn as a map of heights,
// which an SVG filter then lights from one side.
import ../rules/mission { Observation }
import ./scatter { Spot, spots }

pub view Photo(observation: Observation) {
  live seed = observation.span.start * 31 + observation.span.end

  <svg class="photo" viewBox="0 0 160 110" aria-hidden="true">
    <rect width="160" height="110" fill="#03050a"/>
    match observation.subject {
      :crater => <g filter="url(#daylight)"><Ground seed={@seed}/><Landmark seed={@seed}/></g>
      :rille => <g filter="url(#daylight)"><Ground seed={@seed}/><Rille seed={@seed}/></g>
      :heat => <g filter="url(#infrared)"><Ground seed={@seed}/><Landmark seed={@seed}/></g>
      :ice => {
        <g filter="url(#low-sun)"><Ground seed={@seed}/><Landmark seed={@seed}/></g>
        <Frost seed={@seed}/>
      }
      :stars => {
        <ellipse
          cx="80"
          cy="55"
          rx="80"
          ry="36"
          transform="rotate({@seed % 90 - 45} 80 55)"
          fill="url(#nebula)"
        />
        <Stars seed={@seed}/>
      }
      :earth => { <Earth/><Horizon seed={@seed}/> }
      :glow => {
        <Stars seed={@seed}/>
        <ellipse cx={50 + @seed % 60} cy="80" rx="90" ry={34 + @seed % 30} fill="url(#dust)"/>
        <circle cx="80" cy="480" r="402" fill="#07080c"/>
      }
    }
  </svg>
}

view Ground(seed: Int) {
  <rect x="-10" y="-10" width="180" height="130" fill="gray"/>
  for i, spot in spots(seed, 46) key i {
    <circle
      cx={spot.x * 160.0}
      cy={spot.y * 110.0}
      r={2.0 + spot.size * 17.0}
      fill="url(#pit)"
      opacity={0.25 + spot.size * 0.6}
    />
  }
}

fn landmark(seed: Int) -> Spot {
  Spot { x: F64(62 + seed % 37), y: F64(46 + seed % 19), size: F64(36 + seed % 17) }
}

view Landmark(seed: Int) {
  live spot = landmark(seed)

  <circle cx={@spot.x} cy={@spot.y} r={@spot.size} fill="url(#pit)"/>
  <circle cx={@spot.x} cy={@spot.y} r={@spot.size / 6.0} fill="url(#peak)"/>
}

view Rille(seed: Int) {
  live bends = spots(seed + 1, 4).map(spot => (15.0 + spot.y * 80.0).round())
  live course =
    "M -10 {@bends[0]} S 25 {@bends[1]} 50 50 S 85 {@bends[2]} 110 60 S 140 {@bends[3]} 175 40"

  for width in [11, 8, 5] {
    <path d={@course} fill="none" stroke="black" stroke-opacity="0.2" stroke-width={width}/>
  }
}

view Frost(seed: Int) {
  live crater = landmark(seed)

  for i, spot in spots(seed + 1, 44) key i {
    <circle
      cx={spot.x.sqrt() * @crater.size * 0.5}
      r={0.6 + spot.size * 2.0}
      transform="translate({@crater.x} {@crater.y}) rotate({spot.y * 360.0})"
      fill="#7fe3ff"
      opacity="0.75"
    />
  }
}

view Stars(seed: Int) {
  for i, star in spots(seed, 70) key i {
    <circle cx={star.x * 160.0} cy={star.y * 110.0} r={0.35 + star.size * 1.4} fill="#eef3ff"/>
  }
}

view Earth() {
  <circle cx="92" cy="40" r="21" fill="#2563c4"/>
  <circle cx="92" cy="40" r="21" filter="url(#clouds)"/>
  <circle cx="92" cy="40" r="21.5" fill="url(#dusk)"/>
}

view Horizon(seed: Int) {
  <g clip-path="url(#horizon)">
    <g transform="translate(0 74) scale(1 0.36)">
      <g filter="url(#daylight)"><Ground seed={seed}/></g>
    </g>
  </g>
}
