.console { display: grid; grid-template-rows: 1fr auto; gap: 10px; transition: border-color 200ms }
.console.is-holding { border-color: var(--fire); box-shadow: 0 0 24px #ffa34722 }
.console.is-alarm { border-color: var(--alarm); background: linear-gradient(#ff6b6b1c, var(--card) 70%) }

.advice { display: flex; flex-direction: column; gap: 6px; outline: none }
.advice :global(p) { margin: 0; font-size: 0.92rem; line-height: 1.35 }
.advice :global(.headline) { font-size: 1.5rem; font-weight: 700; line-height: 1.2 }
.advice :global(.answers) { display: flex; flex-wrap: wrap; gap: 6px; margin-top: auto }
.is-alarm .headline { color: var(--alarm) }
.in-safe-mode { padding: 3px 8px; border-radius: 6px; background: #451a20; color: #ffc4c4 }
.all-clear { color: var(--good) }

.totals {
  display: grid;
  grid-template-columns: 1.7fr 1fr 1fr 1fr;
  gap: 8px;
  margin: 0;
  padding-top: 10px;
  border-top: 1px solid var(--border);
}
dt { color: var(--muted-foreground); font-size: 0.8rem }
dd { margin: 0; font-size: 1.3rem; font-weight: 600; line-height: 1.2; white-space: nowrap }
.fuel { color: var(--fire) }
.kept { color: var(--good) }
.lost { color: var(--alarm) }
