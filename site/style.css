@import "stet/look";

@palette { color: #1f6b52; gray: warm }

:root {
  --font-heading: "Iowan Old Style", "Palatino Linotype", Palatino, Georgia, "Liberation Serif", serif;
  --radius: 10px;
  --background: light-dark(#fcfaf4, #1a1916);
  --sidebar: light-dark(#f4f0e5, #141311);
  --manila: light-dark(#f3e3c1, #3b3220);
  --font-size: 15px;
}

h1 { font-size: 2.1rem; letter-spacing: -0.01em }
h2 { font-size: 1.35rem; font-family: var(--font-heading) }
main.flow { max-width: 74rem }
main.flow > .stack:has(> h2) { margin-top: 1.75rem; gap: 0.5rem }
main.flow > .alert { max-width: none }
.card.empty { padding: 3.5rem 1.5rem; gap: 0.9rem }

/* Each channel has the same colour wherever it appears. */
.by-email { --channel: light-dark(#1d5fae, #8fbdf5); --channel-tint: light-dark(#dfebfa, #1d3350) }
.by-post  { --channel: light-dark(#96560a, #f0bb6e); --channel-tint: light-dark(#fae9cb, #453112) }
.by-text  { --channel: light-dark(#7040a8, #c9a9f2); --channel-tint: light-dark(#ede3f9, #382650) }
.by-phone { --channel: light-dark(#0b6f6f, #73d3cf); --channel-tint: light-dark(#d6f0ee, #143d3c) }

.below { display: block; font-weight: normal }

.two-columns { display: grid; grid-template-columns: minmax(0, 1fr) 19rem; gap: 1.25rem; align-items: start }
.two-columns > .stack { gap: 1.25rem }
@media (max-width: 1100px) { .two-columns { grid-template-columns: minmax(0, 1fr) } }

/* A cell of a matrix. */
.tile {
  display: grid;
  place-content: center;
  width: 100%;
  min-height: 3rem;
  padding: 0.15rem 0.25rem;
  border: 1px solid transparent;
  border-radius: 8px;
  text-align: center;
  line-height: 1.25;
}
.tile small { font-size: 0.72rem }
.tile.yes { background: var(--success-soft); color: var(--success) }
.tile.no { background: var(--destructive-soft); color: var(--destructive) }
.tile.unasked { background: none; border: 1px dashed var(--border); color: var(--muted-foreground) }

/* It hangs from the top, so that its fields stay still while notes come and go below them. */
dialog.wide-dialog { margin-top: 1.25rem; width: 46rem; max-width: calc(100vw - 1.5rem) }
dialog form { max-width: none }
.fields { display: grid; grid-template-columns: repeat(auto-fit, minmax(11rem, 1fr)); gap: 0.75rem; align-items: start }
.fields :is(input, select) { width: 100% }
.field { display: grid; gap: 0.35rem }
.channel { display: inline-flex; align-items: center; gap: 0.35rem; color: var(--channel); font-weight: 600 }

/* What a form is about to do. */
.effect { margin: 0; padding: 0.6rem 0.8rem; border-radius: 8px; background: var(--secondary); max-width: none }

.cards {
  display: grid;
  grid-template-columns: repeat(auto-fill, minmax(min(17rem, 100%), 1fr));
  gap: 1rem;
  list-style: none;
  margin: 0;
  padding: 0;
}

/* A list or a report that's pasted, and its preview. */
form.two-columns { max-width: none }
form.two-columns label h2 { margin: 0 }
.pasted { min-height: 21rem; max-height: 32rem; font: 0.85rem/1.6 ui-monospace, "Liberation Mono", monospace; white-space: pre }
.summary dl { gap: 0.5rem 1.4rem; margin: 0 }
.summary dd { margin: 0; font: bold 1.9rem/1.1 var(--font-heading) }
.summary dt { color: var(--muted-foreground); font-size: 0.85rem }

.notes { padding-block: 0.3rem }
.notes p { margin: 0; font-size: 0.9rem }
.notes p + p { color: var(--warning) }

/* On a phone, where a row is a card, a preview's notes and a household's line get its full width. */
td:has(.notes, .addressed) { flex-basis: 100% }
