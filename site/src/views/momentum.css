.momentum {
  display: grid;
  grid-template-columns: minmax(96px, 132px) 1fr;
  align-items: center;
  gap: 16px;
  padding-top: 10px;
  border-top: 1px solid var(--border);
}

svg { overflow: visible }
.grid { fill: none; stroke: var(--border) }
.arrow { stroke: var(--wheel); stroke-width: 3; stroke-linecap: round }
.sum { stroke: var(--sun); stroke-dasharray: 2 3 }
.tip { fill: var(--sun) }

dl { display: block; margin: 0; font-size: 0.85rem }
dl div { display: flex; justify-content: space-between; gap: 8px }
dt { color: var(--muted-foreground) }
dd { margin: 0; white-space: nowrap }
.total * { color: var(--sun); font-weight: 600 }
p { min-height: 2.7em; margin: 8px 0 0; color: var(--muted-foreground); font-size: 0.82rem; line-height: 1.35 }
