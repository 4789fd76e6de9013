.halves { display: grid; grid-template-columns: repeat(auto-fit, minmax(min(25rem, 100%), 1fr)); gap: 1.25rem }
label h2 { margin: 0 }

.quotes { display: grid; gap: 0.8rem; list-style: none; margin: 0; padding: 0 }
.quotes li { margin: 0; padding-inline-start: 0.8rem; border-inline-start: 3px solid var(--manila); overflow-wrap: anywhere }
.quotes p { margin: 0 }
q { display: block; font: italic 1.1rem/1.35 var(--font-heading) }

/* Each tile fills like a glass, by the share of supporters that it stands for. */
.reach { position: relative; min-height: 2.7rem; overflow: hidden; border-color: var(--channel-tint); color: var(--channel) }
.reach b { position: relative; font-size: 1.1rem }
.reach.nobody { color: var(--muted-foreground) }
.reach.nobody b { font-weight: normal }
.level { position: absolute; inset: auto 0 0; background: var(--channel-tint) }
