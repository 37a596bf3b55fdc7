// The filters and gradients that the pictures share. The page draws this once.

pub view Darkroom() {
  <svg width="0" height="0" style.position="absolute" aria-hidden="true">
    <defs>
      <Gradients/>
      <clipPath id="horizon"><circle cx="80" cy="480" r="402"/></clipPath>
      <filter id="daylight" color-interpolation-filters="sRGB"><Relief elevation={38}/></filter>
      <filter id="low-sun" color-interpolation-filters="sRGB"><Relief elevation={15}/></filter>
      <filter id="infrared" color-interpolation-filters="sRGB">
        <Relief elevation={26}/>
        <feComponentTransfer>
          <feFuncR type="table" tableValues="0.03 0.3 0.75 0.98 1"/>
          <feFuncG type="table" tableValues="0.02 0.06 0.2 0.6 1"/>
          <feFuncB type="table" tableValues="0.15 0.45 0.35 0.05 0.7"/>
        </feComponentTransfer>
      </filter>
      <filter id="clouds">
        <feTurbulence type="fractalNoise" baseFrequency="0.07 0.14" numOctaves="4" seed="3"/>
        <feColorMatrix values="0 0 0 0 1  0 0 0 0 1  0 0 0 0 1  5 0 0 0 -2.3"/>
        <feComposite operator="in" in2="SourceGraphic"/>
      </filter>
    </defs>
  </svg>
}

// Takes brightness as height, roughens it, and lights it from a Sun that's this many degrees up.
view Relief(elevation: Int) {
  <feGaussianBlur stdDeviation="0.5"/>
  <feColorMatrix type="luminanceToAlpha" result="heights"/>
  <feTurbulence type="fractalNoise" baseFrequency="0.06" numOctaves="5"/>
  <feComposite operator="arithmetic" in2="heights" k2="0.2" k3="0.8"/>
  <feDiffuseLighting lighting-color="#f1eee8" surfaceScale="13">
    <feDistantLight azimuth="200" elevation={elevation}/>
  </feDiffuseLighting>
}

view Gradients() {
  <radialGradient id="pit">
    <stop offset="0.25" stop-color="#111"/>
    <stop offset="0.5" stop-color="#383838"/>
    <stop offset="0.7" stop-color="#d8d8d8"/>
    <stop offset="0.82" stop-color="#a8a8a8" stop-opacity="0.7"/>
    <stop offset="1" stop-color="gray" stop-opacity="0"/>
  </radialGradient>
  <radialGradient id="peak">
    <stop stop-color="#999"/>
    <stop offset="1" stop-color="#999" stop-opacity="0"/>
  </radialGradient>
  <radialGradient id="nebula">
    <stop stop-color="#ffd9ec" stop-opacity="0.9"/>
    <stop offset="0.3" stop-color="#a06cf0" stop-opacity="0.5"/>
    <stop offset="1" stop-color="#2747c9" stop-opacity="0"/>
  </radialGradient>
  <radialGradient id="dust">
    <stop stop-color="#fff6de"/>
    <stop offset="0.3" stop-color="#ffbd6e" stop-opacity="0.55"/>
    <stop offset="1" stop-color="#c2572b" stop-opacity="0"/>
  </radialGradient>
  <linearGradient id="dusk" x1="0.3" x2="0.6" y2="1">
    <stop offset="0.4" stop-color="#03050a" stop-opacity="0"/>
    <stop offset="0.8" stop-color="#03050a"/>
  </linearGradient>
}
