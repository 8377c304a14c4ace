input { height: 2.75rem; scroll-margin: 8rem }

.hand-in {
  position: sticky;
  bottom: 0;
  padding-block: 0.75rem;
  border-top: 1px solid var(--border);
  background: var(--background);
}
