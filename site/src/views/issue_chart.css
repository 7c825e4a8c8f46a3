.issue-chart { align-items: start; row-gap: 0.6rem; padding-block: 1rem 0.4rem }

header p {
  margin-top: 0.2rem;
  color: var(--muted-foreground);
  font-size: 0.8rem;
  line-height: 1.35;
}

.bars {
  display: grid;
  grid-auto-flow: column;
  grid-auto-columns: minmax(0, 1fr);
  height: 4.5rem;
  border-bottom: 1px solid var(--grid);
}

.column {
  display: flex;
  flex-direction: column;
  align-items: center;
  justify-content: end;
  gap: 0;
  min-width: 0;
  height: 100%;
  min-height: 0;
  padding: 0;
  border: 0;
  border-radius: 0;
}

.column:hover { background: var(--accent) }
.column[aria-pressed="true"] { background: color-mix(in srgb, var(--ring) 18%, transparent) }

i { width: 76%; background: var(--bar); transition: height 0.25s }
i.colleague { opacity: 0.42 }
.outside { opacity: 0.35 }

.ticks { position: relative; height: 1.2rem; color: var(--muted-foreground); font-size: 0.72rem }
.ticks span { position: absolute; translate: -50% }

/* A thumb's inner edge points at its issue, so the slider reaches a little beyond the bars. */
.slider { box-sizing: content-box; margin-inline: -10px; padding-right: 20px }
.slider > :global(*) { width: calc(100% + 20px) }

.coming { background: color-mix(in srgb, var(--marker) 22%, transparent) }

.coming i {
  background: repeating-linear-gradient(135deg, var(--soon) 0 1.5px, transparent 1.5px 4px);
  box-shadow: inset 0 0 0 1px var(--soon);
}

.ahead { display: grid; justify-items: start; color: var(--muted-foreground); font-size: 0.8rem }
.ahead button { font-size: inherit }
