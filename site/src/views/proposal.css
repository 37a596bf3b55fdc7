.headline { color: var(--fire) }
.accept { flex: 1 }
.step { gap: 2px; padding-inline: 9px }

.costs { display: grid; grid-template-columns: 1fr 1fr; gap: 6px 12px; margin: 4px 0 }
dt { color: var(--muted-foreground); font-size: 0.8rem }
dd { margin: 0; font-weight: 600; line-height: 1.2 }
.spoils { color: var(--alarm) }

/* The costs give up their margin, so that the timeline doesn't jump as this line comes and goes. */
.adopted { color: var(--sun) }
.adopted + .costs { margin: 0 }
