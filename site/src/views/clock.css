.clock { display: flex; flex-wrap: wrap; align-items: center; gap: 8px }
.run { min-width: 6.2em }
.time { padding-inline: 8px; font-size: 1.5rem; font-weight: 600 }
