.planner { width: min(38rem, 100vw - 1rem); max-width: none; --background: var(--popover) }
h2 { outline: none }
section { min-width: 0 }
p { margin: 6px 0 0 }
.unavoidable .eyebrow { color: var(--alarm) }

/* Close and Adopt stay in view while the rest scrolls. */
.planner { padding-bottom: 0; scroll-padding-bottom: 72px }
footer { position: sticky; bottom: 0; z-index: 5; margin-top: 0; padding-block: 10px 16px; background: var(--popover) }

/* Every column has to fit on a phone, so the headings and the names wrap, and the cells are close. */
.planner :global(:is(th, td)) { height: auto; padding: 5px 0 5px 10px }
.planner :global(:is(th, td):first-child) { padding-inline-start: 0 }
.planner :global(:is(th, th *, .wrap)) { min-width: 0; white-space: normal }
.planner :global(th) { vertical-align: bottom }
:is(.chosen, .unavoidable) :global(:is(th, td):last-child) { width: 50%; padding-inline-start: 24px }
.offers :global(button) { height: auto; padding-block: 4px; text-align: start; white-space: normal }

@media (max-width: 30rem) {
  .planner { padding-inline: 12px; font-size: 0.93rem }
  .planner :global(:is(th, td)) { padding-inline-start: 6px }
  .planner :global(th) { font-size: 0.78rem }
  .offers :global(button) { padding-inline: 6px }
  .offers :global(svg) { display: none }
}
