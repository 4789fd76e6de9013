.marks { display: inline-flex; gap: 2px; vertical-align: middle }

.mark {
  display: inline-grid;
  place-items: center;
  width: 1.45rem;
  height: 1.45rem;
  border-radius: 6px;
  font-size: 0.8rem;
}
.mark :global(svg) { width: 0.85rem; height: 0.85rem }
.mark.yes { background: var(--channel-tint); color: var(--channel) }
.mark.no { color: var(--destructive) }
.mark.unasked::before { content: ""; width: 4px; height: 4px; border-radius: 50%; background: var(--input); opacity: 0.5 }

.marks-key { display: flex; flex-wrap: wrap; gap: 0.25rem 1.1rem; font-size: 0.85rem }
.marks-key > span { display: inline-flex; align-items: center; gap: 0.35rem }
