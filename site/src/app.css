main { max-width: 1560px; margin: 0 auto; padding: 12px 20px 40px }

.mission { display: grid; grid-template-columns: minmax(0, 1fr); gap: 12px; margin-top: 10px; padding: 0 }
.briefing { margin: 0; padding-left: 10px; border-left: 3px solid var(--fire); font-size: 0.92rem }

.deck { display: grid; grid-template-columns: 1.1fr 1.1fr 1fr; gap: 12px }
.results { display: grid; grid-template-columns: 1.4fr 1fr; gap: 12px }

@media (max-width: 1100px) {
  .deck { grid-template-columns: 1fr 1fr }
  .deck > :global(.console) { grid-column: 1 / -1 }
  .results { grid-template-columns: minmax(0, 1fr) }
}

@media (max-width: 760px) {
  main { padding-inline: 10px }

  /* On a phone the advice and the clock come straight after the orbit, and the wheels after them. */
  .deck { display: contents }
  .deck > :global(.wheels), .results, .mission > :global(.unloadings) { order: 1 }
}
