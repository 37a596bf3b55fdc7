.slot { top: 0; bottom: 0 }

.observation {
  display: grid;
  place-items: center;
  width: 100%;
  height: 100%;
  min-height: 0;
  padding: 0;
  border-radius: 5px;
  background: var(--routine);
  color: #dbe3f5;
  font-size: 0.85rem;
  opacity: 1;
}
.observation:not(.kept, .lost):hover { filter: brightness(1.2) }
.observation[aria-pressed="true"] { background: var(--protected); color: #2b2817 }
.observation.kept { background: #17382d; color: var(--good) }
.observation.lost { background: #451a20; color: var(--alarm) }
