.repeats { display: grid; grid-template-columns: minmax(0, 1fr); gap: 1.75rem }

.board {
  display: grid;
  grid-template-columns: 16.5rem minmax(0, 1fr);
  gap: 1.5rem 2rem;
  align-items: start;
}

.toolbar {
  display: flex;
  flex-wrap: wrap;
  align-items: center;
  gap: 0.5rem 1rem;
  padding: 0.75rem 1rem;
  border-bottom: 1px solid var(--border);
  outline: none;
}

.scope { flex: 1 1 14rem; font-size: 0.86rem }
.scope small { color: var(--muted-foreground); font-size: inherit }

mark {
  padding: 0.1rem 0.35rem;
  background: var(--marker);
  color: inherit;
  font-weight: 600;
  box-decoration-break: clone;
}

@media (min-width: 1081px) and (min-height: 700px) {
  aside {
    position: sticky;
    top: 1rem;
    overflow-y: auto;
    max-height: calc(100dvh - 2rem);
    margin-inline: -0.5rem;
    padding-inline: 0.5rem;
  }
}

@media (max-width: 1080px) {
  .board { grid-template-columns: minmax(0, 1fr) }
}
