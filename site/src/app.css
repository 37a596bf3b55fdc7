main { max-width: 1560px; margin: 0 auto; padding: 12px 20px 40px }

.mission { display: grid; grid-template-columns: minmax(0, 1fr); gap: 12px; margin-top: 10px; padding: 0 }
.briefing { margin: 0; padding-left: 10px; border-left: 3px solid var(--fire); font-size: 0.92rem }

.deck { display: grid; grid-template-columns: 1.1fr 1.1fr 1fr; gap: 12px }
.results { display: grid; grid-template-columns: 1.4fr 1fr; gap: 12px }
