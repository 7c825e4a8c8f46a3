.setter { display: inline-flex; align-items: baseline; gap: 0.4em }

.culprit {
  overflow: hidden;
  padding: 0.1rem 0.5rem;
  border-radius: 2px;
  background: var(--blame);
  color: var(--paper);
  font-size: 0.76rem;
  font-weight: 600;
  text-overflow: ellipsis;
  white-space: nowrap;
}

.culprit[data-blame="one-off"] {
  background: none;
  box-shadow: inset 0 0 0 1px var(--blame);
  color: var(--muted-foreground);
}
