.masthead {
  display: flex;
  flex-wrap: wrap;
  align-items: center;
  gap: 0.75rem 0.5rem;
  margin-bottom: 0.5rem;
}

hgroup { flex: 99 1 22rem; min-width: 0; overflow-wrap: anywhere }
h1 { font-size: 1.75rem; font-weight: 700; letter-spacing: -0.01em }
.tools { display: flex; flex: 1 1 31rem; align-items: center; gap: 0.5rem; min-width: 0 }

@media (max-width: 640px) {
  h1 { font-size: 1.4rem }
}
