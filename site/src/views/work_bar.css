.work-bar {
  position: sticky;
  bottom: 0.5rem;
  z-index: 5;
  display: flex;
  align-items: center;
  gap: 0.5rem;
  margin-top: 1rem;
  padding: 0.5rem 0.5rem 0.5rem 1rem;
  border-color: var(--grid);
  box-shadow: 0 2px 12px rgb(0 0 0 / 0.18);
  font-size: 0.88rem;
}

.state { flex: 1; min-width: 0 }
.state > :not(.last) { font-weight: 650 }
.last { overflow: hidden; text-overflow: ellipsis; white-space: nowrap }
button { flex: none }

@media (max-width: 420px) {
  .work-bar { gap: 0; padding-inline-start: 0.65rem; font-size: 0.8rem }
}
