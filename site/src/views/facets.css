.charts {
  display: grid;
  grid-template-columns: repeat(auto-fit, minmax(15rem, 1fr));
  gap: 1.1rem 2rem;
  align-items: start;
}

header {
  display: flex;
  justify-content: space-between;
  align-items: baseline;
  padding-bottom: 0.25rem;
  border-bottom: 1px solid var(--grid);
  margin-bottom: 0.25rem;
}

small { color: var(--muted-foreground); font-size: 0.74rem }

.bar {
  display: grid;
  grid-template-columns: 5.2rem minmax(0, 1fr) 2.1rem 2.1rem;
  align-items: center;
  gap: 0.3rem;
  width: calc(100% + 0.8rem);
  min-height: 1.6rem;
  margin-inline: -0.4rem;
  padding: 0 0.4rem;
  font-size: 0.86rem;
  font-variant-numeric: tabular-nums;
  text-align: end;
}

.bar:hover { background: var(--accent) }
.bar[aria-pressed="true"] { background: var(--marker); color: var(--foreground) }
.has-choice .bar[aria-pressed="false"] .fill { opacity: 0.3 }

.label {
  padding-block: 0.15rem;
  line-height: 1.15;
  text-align: start;
  white-space: normal;
  overflow-wrap: anywhere;
}

.fill { display: flex; height: 0.8rem; transition: opacity 0.2s }

i { background: var(--setter, var(--bar)); transition: width 0.25s }
i.colleague { opacity: 0.42 }

.key {
  display: flex;
  flex-wrap: wrap;
  gap: 0 0.8rem;
  margin-top: 0.7rem;
  color: var(--muted-foreground);
  font-size: 0.74rem;
}

.key i { display: inline-block; width: 0.6rem; height: 0.6rem; margin-right: 0.3rem }

@media (pointer: coarse) {
  .bar { min-height: 2.2rem }
}
