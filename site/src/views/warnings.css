.rested {
  display: inline-flex;
  align-items: center;
  gap: 0.4rem;
  color: var(--muted-foreground);
  font-size: 0.78rem;
}

.gauge { width: 2.6rem; height: 0.4rem; background: var(--accent) }
.gauge i { display: block; height: 100%; background: var(--soon) }
.standing .gauge i { background: var(--muted-foreground) }

.choices { display: flex; flex-basis: 100%; align-items: center; justify-content: space-between }

/* A browser restyles the whole page as a dialog opens or closes, but skips these while out of sight. */
.long > :global(li) { content-visibility: auto; contain-intrinsic-height: auto 80px }

.keep-out { padding: 0.65rem 1rem; border-top: 1px solid var(--border); font-size: 0.85rem }
.keep-out > button { font-size: inherit; text-align: start; white-space: normal }

.chips { display: flex; flex-wrap: wrap; gap: 0.25rem; margin-top: 0.6rem }
.chip:hover { background: var(--marker) }

.chip {
  width: auto;
  min-height: 0;
  padding: 0.1rem 0.4rem;
  border-radius: 2px;
  background: var(--secondary);
  font-size: 0.8rem;
}

@media (max-width: 420px) {
  .gauge { display: none }
}
