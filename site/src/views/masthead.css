header { display: flex; flex-wrap: wrap; align-items: center; gap: 8px 20px }
hgroup { margin-inline-end: auto }
h1 { margin: 0; font-size: 1.35rem; letter-spacing: -0.01em }
hgroup p { margin: 0; color: var(--muted-foreground); font-size: 0.88rem }
.tools { display: flex }
