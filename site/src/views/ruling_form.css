.offer { display: flex; flex-wrap: wrap; align-items: center; gap: 0.25rem 0.75rem }

.forecast {
  margin: 0;
  padding: 0.7rem 0.9rem;
  border-radius: 0.7rem;
  background: var(--paper);
  list-style: none;
}

.upset { color: var(--upset); font-weight: 700 }
