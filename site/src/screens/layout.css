.sample-note {
  display: flex;
  flex-wrap: wrap;
  gap: 0 0.5rem;
  padding: 0.4rem 0.9rem;
  margin-bottom: 1.25rem;
  border-radius: 8px;
  background: var(--sidebar);
  color: var(--muted-foreground);
  font-size: 0.9rem;
}

/* On a small phone, seven labels only just fit along the bottom. */
@media (max-width: 400px) { nav a { font-size: 0.625rem } }
