.planner { width: min(38rem, 100vw - 1rem); max-width: none; --background: var(--popover) }
h2 { outline: none }
section { min-width: 0 }
p { margin: 6px 0 0 }
.unavoidable .eyebrow { color: var(--alarm) }

/* Every column has to fit on a phone, so the headings and the names wrap, and the cells are close. */
.planner :global(:is(th, td)) { height: auto; padding: 5px 0 5px 10px }
.planner :global(:is(th, td):first-child) { padding-inline-start: 0 }
.planner :global(:is(th, th *, .wrap)) { min-width: 0; white-space: normal }
.planner :global(th) { vertical-align: bottom }
:is(.chosen, .unavoidable) :global(:is(th, td):last-child) { width: 50%; padding-inline-start: 24px }

@media (max-width: 30rem) {
  .planner { padding-inline: 12px; font-size: 0.93rem }
}
