small { display: block; margin-top: 8px; color: var(--muted-foreground) }

/* Six columns have to share a narrow panel, so the plans' names and "Protected lost" wrap, and only
   the sorted column has an arrow. */
.comparison :global(td:first-child) { white-space: normal }
.comparison :global(th:nth-child(5) span) { width: min-content; white-space: normal }
.comparison :global(:is(th, td):not(:first-child)) { padding-inline: 8px 0 }
.comparison :global(:is(th, td):first-child) { padding-inline-end: 0 }
.comparison :global(.table-sort) { height: auto; margin-inline: 0; padding-inline: 0; text-align: inherit }
.comparison :global(th:not([aria-sort$="ending"]) svg) { display: none }

/* The nudge's cells are wide-only, and a column's cell class doesn't reach its heading. */
@media (max-width: 48rem) {
  .comparison :global(th:last-child) { display: none }
}
