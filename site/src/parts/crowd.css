.crowd { display: grid; grid-template-columns: 3fr 5fr; gap: 1.25rem }
@media (max-width: 1100px) { .crowd { grid-template-columns: 1fr } }
.card { display: flex; flex-direction: column; gap: 0.9rem }
.card > * { margin: 0 }
.causes { display: grid; grid-template-columns: repeat(auto-fill, minmax(10.4rem, 1fr)); gap: 0.9rem 0.5rem }
.left-out { background: none }

h2 { margin: 0; font-weight: normal }
h2 b { font-size: 2.4rem; line-height: 1 }
.included h2 b { color: var(--primary-text) }
h3 { display: flex; align-items: center; gap: 0.4rem; margin: 0 0 0.4rem; font-size: 0.85rem; color: var(--channel, var(--foreground)) }

.tokens { display: flex; flex-wrap: wrap; align-items: center; gap: 5px }
.tokens a {
  display: grid;
  place-items: center;
  width: 2.2rem;
  height: 2.2rem;
  border-radius: 50%;
  background: var(--channel-tint);
  color: var(--channel);
  font-size: 0.75rem;
  font-weight: 600;
  text-decoration: none;
}
.left-out .tokens a { border: 1px dashed var(--input); color: var(--muted-foreground) }
.tokens a:hover { outline: 2px solid currentColor }
.tokens span { color: var(--muted-foreground); font-size: 0.85rem }
.letter { display: flex; flex-wrap: wrap; border: 1px solid var(--channel); border-radius: 6px; background: var(--channel-tint) }
