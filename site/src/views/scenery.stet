// The stars, the sunlight and the Moon. They never move, so they're drawn in a layer of their own.
import ./scatter { Spot, spots }

pub const view_box: Literal = "-250 -200 500 400"
pub const moon_radius = 112.0

const stars = spots(7, 220)
const craters = spots(21, 150)

pub view Scenery() {
  <svg viewBox={view_box} aria-hidden="true">
    <Paints/>
    for i, star in stars key i {
      <circle
        cx={star.x * 900.0 - 450.0}
        cy={star.y * 600.0 - 300.0}
        r={0.4 + star.size}
        fill="white"
        opacity={0.3 + star.size * 0.6}
      />
    }
    <circle cx="-420" r="340" fill="url(#sunshine)"/>
    <rect y={-moon_radius} width="450" height={2.0 * moon_radius} fill="url(#umbra)"/>
    <g clip-path="url(#disc)">
      <circle r={moon_radius} filter="url(#regolith)"/>
      <circle r={moon_radius} filter="url(#maria)"/>
      for i, crater in craters key i { <Crater spot={crater}/> }
    </g>
    <circle r={moon_radius + 0.5} fill="url(#limb)"/>
    <circle r={moon_radius + 0.5} fill="url(#night)"/>
  </svg>
}

// A crater near the limb is seen from the side, so it's squashed toward the center.
view Crater(spot: Spot) {
  live facing = 0.12 + 0.88 * spot.x
  live distance = moon_radius * (1.0 - @facing * @facing).sqrt()
  live bearing = spot.y * 360.0

  <circle
    r={1.4 + spot.size * 12.0}
    transform="rotate({@bearing}) translate({@distance}) scale({@facing} 1) rotate({-@bearing})"
    fill="url(#bowl)"
    stroke="url(#rim)"
    stroke-width={0.5 + spot.size * 1.4}
  />
}

view Paints() {
  <defs>
    <clipPath id="disc"><circle r={moon_radius}/></clipPath>
    <radialGradient id="sunshine">
      <stop offset="0.3" stop-color="#ffdf8e" stop-opacity="0.55"/>
      <stop offset="0.6" stop-color="#ffb45e" stop-opacity="0.14"/>
      <stop offset="1" stop-color="#ffb45e" stop-opacity="0"/>
    </radialGradient>
    <linearGradient id="umbra">
      <stop stop-opacity="0.85"/>
      <stop offset="1" stop-opacity="0.2"/>
    </linearGradient>
    <linearGradient id="night">
      <stop offset="0.25" stop-color="#070b18" stop-opacity="0"/>
      <stop offset="0.46" stop-color="#070b18" stop-opacity="0.4"/>
      <stop offset="0.55" stop-color="#070b18" stop-opacity="0.84"/>
    </linearGradient>
    <radialGradient id="limb">
      <stop offset="0.7" stop-opacity="0"/>
      <stop offset="1" stop-opacity="0.28"/>
    </radialGradient>
    <linearGradient id="bowl">
      <stop stop-opacity="0.6"/>
      <stop offset="0.5" stop-opacity="0.14"/>
      <stop offset="1" stop-color="white" stop-opacity="0.4"/>
    </linearGradient>
    <linearGradient id="rim">
      <stop stop-color="white" stop-opacity="0.5"/>
      <stop offset="1" stop-opacity="0.25"/>
    </linearGradient>
    <filter id="regolith">
      <feTurbulence type="fractalNoise" baseFrequency="0.07" numOctaves="5"/>
      <feDiffuseLighting lighting-color="#f4efe6" surfaceScale="1.3">
        <feDistantLight azimuth="180" elevation="42"/>
      </feDiffuseLighting>
    </filter>
    <filter id="maria">
      <feTurbulence type="fractalNoise" baseFrequency="0.014" numOctaves="4" seed="5"/>
      <feColorMatrix values="0 0 0 0 0.04  0 0 0 0 0.045  0 0 0 0 0.06  3 0 0 0 -1.4"/>
    </filter>
  </defs>
}
