.clock { display: flex; flex-wrap: wrap; align-items: center; gap: 8px }
.run { min-width: 6.2em; background: var(--foreground); color: var(--background); font-weight: 600 }
.time { padding-inline: 8px; font-size: 1.5rem; font-weight: 600 }
.holding { color: var(--fire); font-size: 0.88rem; font-weight: 600 }
