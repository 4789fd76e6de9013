.portrait { width: 3.6rem; height: 3.6rem; font-size: 1.3rem; margin-inline-end: 0.5rem }
header hgroup { flex: 1 1 15rem; overflow-wrap: anywhere }

.facts { display: grid; gap: 0.85rem; margin: 0 }
.facts dt { color: var(--muted-foreground); font-size: 0.8rem }
.facts dd { margin: 0; overflow-wrap: anywhere }
