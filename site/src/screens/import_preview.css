.summary dl { gap: 0.5rem 1.4rem; margin: 0 }
.summary dd { margin: 0; font: bold 1.9rem/1.1 var(--font-heading) }
.summary dt { color: var(--muted-foreground); font-size: 0.85rem }

.notes { padding-block: 0.3rem }
.notes p { margin: 0; font-size: 0.9rem }
.notes p + p { color: var(--warning) }
.notes select { width: 22rem; max-width: 100%; margin-top: 0.3rem; text-overflow: ellipsis }
