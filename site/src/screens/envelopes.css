li { margin: 0; break-inside: avoid }

.envelope {
  position: relative;
  display: grid;
  align-items: center;
  min-height: 10.5rem;
  padding: 2.4rem 1.2rem 1.1rem 1.8rem;
  border-radius: 4px;
  background: var(--manila);
  box-shadow: 0 1px 2px #0003, 0 6px 14px -8px #0005;
}
address { display: grid; font: 1rem/1.35 var(--font-heading); overflow-wrap: anywhere }
address b { margin-bottom: 0.2rem; padding-inline-end: 2rem; white-space: pre-wrap }

.stamp {
  position: absolute;
  inset: 0.65rem 0.65rem auto auto;
  display: grid;
  place-items: center;
  width: 2.1rem;
  height: 2.5rem;
  background: var(--primary);
  color: var(--primary-foreground);
  outline: 3px dotted var(--primary);
  outline-offset: -1.5px;
}

.unnamed { margin: 0.4rem 0 0; color: var(--muted-foreground); font-size: 0.85rem; overflow-wrap: anywhere }
