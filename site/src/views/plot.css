svg { display: block; width: 100%; max-width: 620px; margin: 6px auto 10px; overflow: visible }
.grid { stroke: var(--border) }
text { fill: var(--muted-foreground); font-size: 11px; text-anchor: middle }
.hint { fill: var(--good); text-anchor: start }

.dot { fill: currentColor }
.dot text { fill: currentColor; font-weight: 600 }
.by-trainee { color: white }
.by-trainee circle { fill: none; stroke: currentColor; stroke-width: 2.5 }
.by-console { color: var(--fire) }
.by-nobody { color: var(--alarm) }
.by-planner { color: var(--good) }
.by-earlier { color: var(--routine) }
.by-earlier text { fill: white }
