h2 {
  display: flex;
  align-items: center;
  justify-content: space-between;
  padding: 0.8rem 1rem;
  font-size: 1.25rem;
  font-weight: 700;
}

.count { color: var(--soon); font-variant-numeric: lining-nums }
.count.good { color: var(--rested) }

.checklist :global(ul) { margin: 0; padding: 0; list-style: none }

.checklist > :global(p), .checklist > :global(h3), li {
  margin: 0;
  padding: 0.65rem 1rem;
  border-top: 1px solid var(--border);
}

.checklist > :global(p) { color: var(--muted-foreground); font-size: 0.9rem }
.checklist > :global(h3) { padding-block: 0.4rem; background: var(--muted) }

li { display: grid; grid-template-columns: minmax(0, 1fr); gap: 0.35rem; --square: 1.55rem }

.top, .note {
  display: flex;
  flex-wrap: wrap;
  align-items: center;
  justify-content: space-between;
  gap: 0.15rem 0.75rem;
}

.top small { color: var(--muted-foreground); font-size: 0.8rem; overflow-wrap: anywhere }
.note { font-size: 0.85rem }
