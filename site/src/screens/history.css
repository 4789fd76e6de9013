.timeline { list-style: none; margin: 0; padding: 0 }

li {
  position: relative;
  display: grid;
  grid-template-columns: 5.8rem 1.75rem minmax(0, 1fr) auto;
  gap: 0 0.7rem;
  align-items: start;
  margin: 0;
  padding-bottom: 1.1rem;
  overflow-wrap: anywhere;
}
li:last-child { padding-bottom: 0 }
li:not(:last-child)::before {
  content: "";
  position: absolute;
  inset: 1.75rem auto 0 calc(6.5rem + 0.875rem);
  border-left: 1px solid var(--border);
}

time { color: var(--muted-foreground); font-size: 0.85rem; padding-top: 0.2rem; text-align: end }
p { margin: 0; font-size: 0.9rem }
p:not(.warning) { color: var(--muted-foreground) }
q { display: block; font: italic 1.1rem/1.4 var(--font-heading) }
.struck { text-decoration: line-through; opacity: 0.65 }

.bullet {
  display: grid;
  place-items: center;
  width: 1.75rem;
  height: 1.75rem;
  border-radius: 50%;
  font-size: 0.8rem;
  background: var(--channel-tint, var(--secondary));
  color: var(--channel, var(--muted-foreground));
}
.bullet.spoken { background: var(--primary); color: var(--primary-foreground) }

@media (max-width: 600px) {
  li { grid-template-columns: 1.75rem minmax(0, 1fr) }
  li::before { display: none }
  time { grid-column: 2; text-align: start }
  .bullet { grid-area: 1 / 1 / span 2 }
  button { grid-column: 2; justify-self: start }
}
