@import "stet/look";

@palette { color: #f59a3c; gray: cool }

:root {
  --radius: 8px;
  --font-size: 15px;
  --font-figures: ui-monospace, "SF Mono", "Cascadia Mono", "DejaVu Sans Mono", monospace;

  --fire: #ffa347;
  --alarm: #ff6b6b;
  --good: #6fdca8;
  --sun: #ffdf8e;
  --protected: #e9e2cc;
  --routine: #4a5b7d;
  --hatching: repeating-linear-gradient(135deg, #e9e2cc1c 0 1.5px, #e9e2cc08 1.5px 7px);
}

/* The console is always dark, so the look's own surfaces are set to match it. */
:root.dark {
  --foreground: #e9edf6;
  --muted-foreground: #9ba7bf;
  --background: #060910;
  --card: #0e1420;
  --popover: #141c2d;
  --muted: #182134;
  --secondary: #1d283e;
  --accent: #24314b;
  --border: #232e45;
}

.wheel-a { --wheel: #55c8f5 }
.wheel-b { --wheel: #b69cff }
.wheel-c { --wheel: #8fdf72 }
.wheel-d { --wheel: #ff93c8 }

.panel {
  min-width: 0;
  padding: 14px 16px;
  border: 1px solid var(--border);
  border-radius: 12px;
  background: var(--card);
}

.eyebrow {
  margin: 0;
  color: var(--muted-foreground);
  font-size: 0.74rem;
  font-weight: 600;
  letter-spacing: 0.09em;
  text-transform: uppercase;
}

.figure { font-family: var(--font-figures); font-variant-numeric: tabular-nums }

/* A data table paints its rows in the page's color, and here they sit on a panel. */
.comparison, .unloadings { --background: var(--card) }
.unloadings .eyebrow { margin-bottom: 8px }
