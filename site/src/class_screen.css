/* This is large enough to read from the back of a room. */
.code {
  font: 700 clamp(2rem, 7vw, 3.5rem) / 1.2 ui-monospace, monospace;
  letter-spacing: 0.08em;
  color: var(--primary-text);
}
