main { display: grid; gap: 12px; max-width: 1560px; margin: 0 auto; padding: 14px 20px 40px }
main > * { min-width: 0 }

.masthead { display: flex; flex-wrap: wrap; align-items: center; gap: 8px 16px }
hgroup { margin-inline-end: auto }
h1 { margin: 0; font-size: 1.35rem; letter-spacing: -0.01em }
hgroup p { margin: 0; color: var(--muted-foreground); font-size: 0.88rem }

.deck { display: grid; grid-template-columns: 1.1fr 1.1fr 1fr; gap: 12px }
