dl {
  display: grid;
  grid-template-columns: auto minmax(0, 1fr);
  gap: 0.3rem 1rem;
  font-size: 0.86rem;
}

dt, dd { margin: 0 }
dd { color: var(--muted-foreground) }

.drop {
  display: flex;
  align-items: center;
  justify-content: center;
  gap: 0.75rem;
  padding: 1.5rem 1rem;
  border: 1px dashed var(--input);
  border-radius: var(--radius);
  color: var(--muted-foreground);
}

.alert, .question p { overflow-wrap: anywhere }
