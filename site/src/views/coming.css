.covers {
  display: flex;
  gap: 1rem;
  overflow-x: auto;
  margin: 0 0 1.25rem;
  padding: 3px 0;
  border: 0;
  box-shadow: none;
}

.covers :global([role="tab"]) {
  flex: 1 0 13.5rem;
  justify-content: start;
  height: auto;
  margin: 0;
  padding: 0.8rem 1rem;
  border: 1px solid var(--border);
  border-radius: var(--radius);
  background: var(--card);
  box-shadow: none;
  color: var(--foreground);
  text-align: start;
}

.covers :global([role="tab"]:hover) { border-color: var(--grid) }
.covers :global([aria-selected="true"]) { border-color: var(--grid); background: var(--marker) }

.cover { font-size: 0.85rem; font-weight: 400; line-height: 1.4 }
.number { font: 700 1.5rem / 1.25 var(--font-heading); font-variant-numeric: lining-nums }
b { color: var(--soon); font-weight: 600 }
b.clear { color: var(--rested) }

.filler { margin: -0.4rem 0 1rem; font-size: 0.88rem }

.lists {
  display: grid;
  grid-template-columns: repeat(auto-fit, minmax(min(19rem, 100%), 1fr));
  gap: 1rem;
  align-items: start;
}

.pile { display: grid; grid-template-columns: minmax(0, 1fr); gap: 1rem }

.work, .actions { display: flex; flex-wrap: wrap; align-items: center; gap: 0.5rem }
.work { flex-wrap: wrap-reverse; column-gap: 1rem; margin-bottom: 1.25rem }
.parts { flex: 1 1 11rem; margin: 0 }
