small { display: block; margin-top: 8px; color: var(--muted-foreground) }
