.sheet-of-frames {
  display: grid;
  grid-template-columns: repeat(auto-fill, minmax(112px, 1fr));
  gap: 12px 10px;
  margin: 10px 0 0;
  padding: 0;
  list-style: none;
}
li, figure { margin: 0 }

.print { aspect-ratio: 16 / 11; overflow: hidden; border-radius: 6px; outline: 1px solid var(--border) }
.print.blank { display: grid; place-items: center; background: #0a0f1a; color: var(--routine); font-size: 1.2rem }

figcaption { display: grid; margin-top: 4px; font-size: 0.8rem; line-height: 1.3; text-align: start }
b { overflow: hidden; color: var(--foreground); font-weight: 600; text-overflow: ellipsis; white-space: nowrap }
.fate { color: var(--muted-foreground) }
.fate.kept { color: var(--good) }

/* A lost picture is smeared, as if the craft had shaken. */
.lost .exposure { scale: 2.6 1.1; rotate: -8deg; filter: blur(3px) saturate(0.3) brightness(0.6) }
.lost .print { outline-color: var(--alarm) }
.lost .fate { color: var(--alarm) }

.latest { position: absolute; top: 14px; right: 14px; width: min(96px, 19%) }
.latest figcaption { font-size: 0.72rem; text-align: end }

@media (max-width: 760px) {
  .sheet-of-frames { grid-template-columns: repeat(3, minmax(0, 1fr)) }
  figcaption { font-size: 0.74rem }
}

@media (prefers-reduced-motion: no-preference) {
  .print:not(.blank) { animation: develop 600ms ease-out }
}

@keyframes develop { from { filter: brightness(3) } }
