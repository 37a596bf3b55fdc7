.orbit { position: relative; min-height: 340px; overflow: hidden; background: #070b16 }

/* Each layer is composited alone, so that the Moon's filters aren't redrawn as the craft moves. */
.layer { position: absolute; inset: 0; width: 100%; height: 100%; will-change: transform }
.layer :global(svg) { width: 100%; height: 100%; overflow: visible }

header { position: relative }
footer {
  position: absolute;
  inset: auto 16px 12px;
  display: flex;
  justify-content: space-between;
  color: var(--muted-foreground);
  font-size: 0.82rem;
}
.doing { max-width: 11em; margin: 2px 0 0; font-weight: 600; line-height: 1.25 }
.doing.alarm { color: var(--alarm) }

.planned-path { fill: none; stroke: #ffffff26; stroke-dasharray: 2 5 }
.path { fill: none; stroke: #8fa6d655 }
.mark { fill: none; stroke: var(--routine); stroke-width: 5 }
.mark.protected { stroke: var(--protected) }
.mark.burn { stroke: var(--fire); stroke-width: 7 }
.mark.tentative { stroke-dasharray: 3 3 }

.boom { stroke: #c3cbdb; stroke-width: 1.5 }
.array { fill: #27509c; stroke: #9db8ee; stroke-width: 0.8 }
.cells { stroke: #9db8ee88; stroke-width: 0.6 }
.dish, .camera { fill: #e4e9f2 }
.bus { fill: #dba84a; stroke: #ffe3a1; stroke-width: 0.8 }
.beam { fill: #9fe4ff4d }
.plume { fill: var(--fire); filter: drop-shadow(0 0 4px var(--fire)) }
.distress { fill: #ff6b6b22; stroke: var(--alarm); stroke-dasharray: 4 4 }

@media (prefers-reduced-motion: no-preference) {
  .plume { animation: flicker 120ms infinite alternate }
}

@keyframes flicker { to { opacity: 0.55 } }
