.campaign { position: relative; display: flex; flex-direction: column; gap: 0.3rem; margin: 0 }
.campaign:hover { border-color: var(--primary) }
.campaign > * { margin: 0 }

small { color: var(--muted-foreground) }
small.due { color: var(--warning); font-weight: 600 }
h3 { font: bold 1.25rem/1.25 var(--font-heading); overflow-wrap: anywhere }
h3 a { color: inherit; text-decoration: none }
h3 a::after { content: ""; position: absolute; inset: 0 }
p { font-size: 0.9rem }
p.muted { flex: 1; padding-bottom: 0.5rem }

.bar { display: flex; gap: 2px; height: 0.6rem }
.bar span { border-radius: 3px; background: var(--channel, var(--accent)) }
.row { gap: 0.35rem; font-size: 0.85rem }
.figures { margin: 0 }
