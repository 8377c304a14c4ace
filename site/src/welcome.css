main {
  display: grid;
  grid-template-columns: repeat(auto-fit, minmax(min(20rem, 100%), 1fr));
  gap: 2rem 4rem;
  place-content: center;
  align-items: center;
  max-width: 62rem;
  min-height: 100dvh;
  margin-inline: auto;
  padding: 1.5rem;
}

h1 { font-size: clamp(2.2rem, 5vw, 3.4rem); line-height: 1.05 }
p { font-size: 1.1rem; color: var(--muted-foreground) }
.logo { width: 3rem; height: 3rem; color: var(--primary-text) }
.example { display: flex; align-items: center; padding: 0.75rem 1rem }

@media (width < 48rem) {
  .example { display: none }
}
