.wheels { display: grid; grid-template-rows: auto auto 1fr; gap: 8px }
header { display: flex; justify-content: space-between; align-items: baseline }
small { color: var(--muted-foreground) }

.dials { display: grid; grid-template-columns: repeat(4, 1fr); gap: 10px }
.dial { display: grid; justify-items: center; align-content: start }
svg { width: 100%; max-width: 88px }

.track, .caution, .level { fill: none; stroke-width: 6 }
.track { stroke: var(--border) }
.caution { stroke: #ff6b6b59 }
.level { stroke: var(--wheel) }
.rotor { fill: none; stroke: #65759a; stroke-width: 5 }
.tire { stroke: #9eabc7; stroke-width: 7 }
.hub { fill: var(--wheel) }
text { fill: var(--background); font-size: 16px; font-weight: 700; text-anchor: middle }

.rpm { font-size: 1.05rem; font-weight: 600 }
.hot .rpm { color: var(--alarm) }
.failed svg { opacity: 0.35 }
button { color: var(--muted-foreground) }
.dead { color: var(--alarm); font-size: 0.85rem; font-weight: 600; line-height: 2.1 }
