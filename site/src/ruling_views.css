.ruling {
  display: grid;
  grid-template-columns: auto minmax(0, 1fr);
  gap: 0.75rem;
  width: 100%;
  padding: 0.7rem 0.9rem;
  border-radius: var(--radius);
  background: var(--muted);
}

.ruling :global(svg) { margin-top: 0.2rem }
.raised { background: var(--success-soft) }
.raised strong, .raised :global(svg) { color: var(--success) }
