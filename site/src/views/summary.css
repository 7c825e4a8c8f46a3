.summary {
  display: grid;
  grid-template-columns: minmax(0, 1fr) minmax(0, 25rem);
  gap: 1.5rem 3rem;
  align-items: start;
}

.headline {
  display: grid;
  grid-template-columns: minmax(0, 1fr);
  gap: 0.5rem;
  --square: 3rem;
  --rule: 2px;
  --square-fill: var(--marker);
}

h2 {
  display: flex;
  flex-wrap: wrap;
  align-items: center;
  gap: 0.3rem 0.8rem;
  min-height: 3rem;
  font-size: 1.9rem;
  font-weight: 500;
  line-height: 1.15;
}

h2 em { color: var(--soon); font-style: normal; font-weight: 700; white-space: nowrap }
.verdict { font-size: 1.05rem }

.shares { display: grid; gap: 0.6rem }
.meter { display: flex; height: 0.9rem; background: var(--secondary) }
.meter span { flex-basis: 0; background: var(--blame); transition: flex-grow 0.25s }

dl { display: flex; justify-content: space-between; gap: 1rem; margin: 0 }
dl div { display: flex; flex-direction: column-reverse; justify-content: start }
dd { margin: 0; font: 700 1.9rem / 1.2 var(--font-heading); font-variant-numeric: lining-nums }
dt { color: var(--muted-foreground); font-size: 0.82rem; font-weight: 400 }

dt::before {
  content: "";
  display: inline-block;
  width: 0.65em;
  height: 0.65em;
  margin-right: 0.4em;
  background: var(--blame);
}

@media (max-width: 860px) {
  .summary { grid-template-columns: minmax(0, 1fr) }
  .headline { --square: 2.3rem }
  h2 { font-size: 1.4rem }
}
