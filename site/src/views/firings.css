#firings { position: absolute; inset: 0; border-radius: 5px; background: #ffa34710; cursor: copy }

.firing { top: 0; bottom: 0 }

/* A band runs up through the chart, to show what the firing overlaps. */
.firing::before {
  content: "";
  position: absolute;
  inset: auto 0 100%;
  height: calc(var(--chart-height) + 4px);
  background: #ffa34745;
  pointer-events: none;
}
.proposed::before { border-inline: 1px dashed var(--fire); background: #ffa3471c }
.called-off::before { background: #ffffff14 }

.tag {
  position: absolute;
  left: 50%;
  z-index: 1;
  display: flex;
  translate: -50%;
  border: 1.5px solid transparent;
  border-radius: 7px;
  background: var(--fire);
  color: #2a1500;
  font-size: 0.82rem;
  font-weight: 700;
  line-height: 25px;
}
.tag:focus-within, .tag:hover { z-index: 3 }
.tag button { display: grid; place-items: center; width: 22px; min-height: 0; padding: 0; color: inherit }
.tag span { padding: 0 7px }
.tag.done { background: #5b3a18; color: #ffd5aa; cursor: default }
.proposed .tag { z-index: 2; border: 1.5px dashed var(--fire); background: #251a10; color: var(--fire) }
.called-off .tag { background: var(--accent); color: var(--muted-foreground); text-decoration: line-through }
