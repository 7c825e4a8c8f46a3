.notes {
  display: flex;
  flex-wrap: wrap;
  align-items: center;
  gap: 0.5rem;
  margin: -0.4rem 0 1rem;
  font-size: 0.88rem;
}

button { background: var(--card); box-shadow: inset 0 0 0 1px var(--border) }
button:hover { background: var(--accent) }
