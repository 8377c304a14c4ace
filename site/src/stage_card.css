.stage { background: var(--muted) }
ol { display: grid; grid-template-columns: repeat(4, 1fr); gap: 0.35rem; padding: 0; list-style: none }

li {
  margin: 0;
  padding-top: 0.35rem;
  border-top: 4px solid var(--accent);
  font-size: 0.85rem;
  color: var(--muted-foreground);
}

li.reached { border-color: var(--primary-text) }
li[aria-current] { font-weight: 700; color: var(--primary-text) }
p { flex: 1 1 18rem }
p small { display: block }
