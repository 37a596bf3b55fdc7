.chart { position: relative; height: var(--chart-height); background: #131b2c }
svg { position: absolute; inset: 0; width: 100%; height: 100% }
path { fill: none; vector-effect: non-scaling-stroke }

.shade, .keep-out, .safe-mode { top: 0; bottom: 0 }
.shade { background: #05070d99 }
.keep-out { background: var(--hatching) }
.safe-mode {
  display: flex;
  align-items: end;
  justify-content: center;
  padding-bottom: 28px;
  overflow: hidden;
  background: #ff6b6b2b;
  color: var(--alarm);
  font-size: 0.72rem;
  font-weight: 600;
  text-align: center;
}

.zero { stroke: #ffffff1f }
.caution-line { stroke: #ff6b6b40; stroke-dasharray: 2 5 }
.limit-line { stroke: #ff6b6baa }

.trace { stroke: var(--wheel); stroke-linejoin: round }
.flown { stroke-width: 2.6 }
.projected { stroke-width: 1.3; opacity: 0.85 }
.previewed { stroke-width: 1.5; stroke-dasharray: 4 3 }
.beyond { stroke-width: 1; opacity: 0.17 }

.tick {
  position: absolute;
  right: calc(100% + 6px);
  translate: 0 -50%;
  color: var(--muted-foreground);
  font-size: 0.72rem;
}

.failure {
  position: absolute;
  top: 0;
  bottom: 0;
  display: flex;
  align-items: end;
  border-left: 1px dashed;
  color: var(--wheel);
  font-size: 0.76rem;
  white-space: nowrap;
}
.failure span { padding: 0 5px; border-radius: 0 4px 0 0; background: var(--card) }

.limit-flag {
  position: absolute;
  width: 11px;
  height: 11px;
  translate: -50% -50%;
  border-radius: 50%;
  background: var(--alarm);
  box-shadow: 0 0 0 4px #ff6b6b44;
}
.limit-flag span {
  position: absolute;
  top: -3px;
  left: 18px;
  padding: 0 6px;
  border-radius: 4px;
  background: #3a161c;
  color: #ffc4c4;
  font-size: 0.76rem;
  white-space: nowrap;
}
.limit-flag.flipped span { right: 18px; left: auto }
