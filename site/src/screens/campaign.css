.stage { max-width: none; color: var(--muted-foreground) }
.stage .badge { margin-inline-end: 0.6rem }
