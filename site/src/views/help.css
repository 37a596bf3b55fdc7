.help { width: min(54rem, 100vw - 2rem); max-width: none }
h2 { outline: none }
.topics { display: grid; grid-template-columns: repeat(auto-fit, minmax(min(17rem, 100%), 1fr)); gap: 14px 28px }
h3 { margin: 0 0 4px; color: var(--fire); font-size: 1rem }
p { margin: 0; font-size: 0.93rem }
