input { height: 2.75rem; scroll-margin: 8rem }

.hand-in {
  position: sticky;
  /* On a phone this clears the nav, which is what's left of the bars without the top one. */
  bottom: max(0px, var(--look-bars) - 3.3rem);
  padding-block: 0.75rem;
  border-top: 1px solid var(--border);
  background: var(--background);
}
