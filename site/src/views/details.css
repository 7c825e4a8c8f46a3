.details {
  width: min(44rem, 100%);
  max-width: 100%;
  background: var(--card);
  overscroll-behavior: contain;
}

.body { display: grid; grid-template-columns: minmax(0, 1fr); gap: 1.5rem; align-content: start }

section {
  display: grid;
  grid-template-columns: minmax(0, 1fr);
  gap: 0.4rem;
  margin: 0;
  padding: 0;
  border: 0;
}

header { display: flex; align-items: center; gap: 0.5rem; margin: 0 }

h2 {
  flex: 1;
  min-width: 0;
  font-size: 1.7rem;
  outline: none;
  --square: 2.5rem;
  --rule: 2px;
  --square-fill: var(--marker);
}

.star[aria-pressed="true"] { background: var(--marker); color: var(--foreground) }
.star[aria-pressed="true"] :global(svg) { fill: currentColor }

.forms { display: flex; flex-wrap: wrap; gap: 0.6rem 2.25rem; margin: -0.5rem 0 0 }
.forms:empty { display: none }
.forms div { display: block }
dd { margin: 0.15rem 0 0 }

.verdict { font: 600 1.2rem / 1.3 var(--font-heading) }
.outlook { margin-bottom: 0.3rem; color: var(--muted-foreground) }

.setters {
  display: flex;
  flex-wrap: wrap;
  gap: 0.2rem 1.1rem;
  margin: 0;
  padding: 0;
  font-size: 0.86rem;
  list-style: none;
}

.setters li { margin: 0 }
.setters small { color: var(--muted-foreground) }

@media (max-width: 640px) {
  .details { padding-inline: 1rem }
  h2 { font-size: 1.3rem; --square: 1.7rem }
}
