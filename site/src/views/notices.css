.notices { outline: none }

.alert {
  display: flex;
  flex-wrap: wrap;
  align-items: center;
  gap: 0.5rem 1rem;
  margin-bottom: 0.5rem;
  overflow-wrap: anywhere;
}

.alert p { flex: 1 1 20rem }
