ul { display: grid; gap: 0.4rem; padding: 0; list-style: none }

.suggestion {
  display: flex;
  align-items: center;
  gap: 1rem;
  margin: 0;
  padding: 0.5rem 1rem;
  border-radius: var(--radius);
  background: var(--muted);
}

.suggestion > p { flex: 1; overflow-wrap: anywhere }
