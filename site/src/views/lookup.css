.lookup { flex: 0 1 17rem; width: auto; min-width: 0; background: var(--card) }

.option { display: flex; flex: 1; align-items: baseline; justify-content: space-between; gap: 1rem }
small { color: var(--muted-foreground); white-space: nowrap }

@media (max-width: 900px) {
  .lookup { flex: 1 1 10rem }
}
