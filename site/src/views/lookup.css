.lookup { flex: 1; width: auto; min-width: 0; background: var(--card) }

.option { display: flex; flex: 1; align-items: baseline; justify-content: space-between; gap: 1rem }
small { color: var(--muted-foreground); white-space: nowrap }
