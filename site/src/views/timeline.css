.timeline { display: grid; grid-template-columns: minmax(0, 1fr) }

ol { margin: 0; padding: 0; list-style: none; outline: none }
li { margin: 0; border-top: 1px solid var(--border) }
li:hover { background: var(--muted) }

.name {
  display: flex;
  flex-wrap: wrap;
  align-items: center;
  gap: 0 0.5rem;
  padding-block: 0.25rem;
  line-height: 1.25;
}

.name small { color: var(--muted-foreground); font-size: 0.78rem }

.count { display: flex; align-items: center; gap: 0.5rem; min-width: 0 }
.count b { min-width: 1.9rem; font-variant-numeric: tabular-nums; text-align: end }

.more { border-top: 1px solid var(--border); border-radius: 0 }

.nothing {
  padding: 3rem 1rem;
  border-top: 1px solid var(--border);
  color: var(--muted-foreground);
  text-align: center;
}

.legend {
  display: flex;
  flex-wrap: wrap;
  gap: 0.25rem 1.25rem;
  padding: 0.7rem 1rem;
  border-top: 1px solid var(--border);
  color: var(--muted-foreground);
  font-size: 0.78rem;
}

.legend i { display: inline-block; margin-right: 0.4rem }
.dot { width: 9px; height: 9px; border-radius: 50%; background: currentColor }
.dot.draft { border: 2px solid; background: none }

.bow {
  width: 16px;
  height: 9px;
  border: 2px solid var(--soon);
  border-bottom: 0;
  border-radius: 9px 9px 0 0;
}

.bow.faint { border-style: dotted; opacity: 0.7 }
