.headline { color: var(--fire) }
.primary { flex: 1 }
.step { gap: 2px; padding-inline: 9px }

.costs { display: grid; grid-template-columns: 1fr 1fr; gap: 6px 12px; margin: 4px 0 }
dt { color: var(--muted-foreground); font-size: 0.8rem }
dd { margin: 0; font-weight: 600; line-height: 1.2 }
.spoils { color: var(--alarm) }
