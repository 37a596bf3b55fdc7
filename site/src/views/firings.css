#firings { position: relative; border-radius: 5px; background: #ffa34710; cursor: copy }

.add { position: absolute; right: calc(100% + 4px); gap: 1px; width: 50px; min-height: 28px; padding: 0; color: var(--fire) }

.firing { --band: #ffa34745; --edge: 1px solid var(--fire); top: 0 }
.proposed { --band: #ffa3471c; --edge: 1px dashed var(--fire) }
.called-off { --band: #ffffff14; --edge: 1px solid var(--routine) }

/* A band runs up from the tag and through the chart, to show what the firing overlaps. */
.firing::before {
  content: "";
  position: absolute;
  inset: calc(-4px - var(--chart-height)) 0 27px;
  border-left: var(--edge);
  background: var(--band);
  pointer-events: none;
}
.proposed::before { border-right: var(--edge) }

/* However large the browser's text, a tag has to fit in the `tag_minutes` of rules/tags.stet. */
.tag {
  position: absolute;
  bottom: 0;
  left: 0;
  z-index: 1;
  display: flex;
  border: 1.5px solid transparent;
  border-radius: 0 7px 7px;
  background: var(--fire);
  color: #2a1500;
  font-size: min(0.82rem, 14px);
  font-weight: 700;
  line-height: 25px;
}
.tag button { display: grid; place-items: center; width: 22px; min-height: 0; padding: 0; color: inherit }
.tag span { padding: 0 7px }
.tag.done { background: #5b3a18; color: #ffd5aa; cursor: default }
.proposed .tag { border: 1.5px dashed var(--fire); background: #251a10; color: var(--fire) }
.called-off .tag { background: var(--accent); color: var(--muted-foreground); text-decoration: line-through }
