.join-bar { position: sticky; bottom: 0.75rem; padding: 0.6rem 1rem; box-shadow: 0 2px 12px rgb(0 0 0 / 0.15) }
.join-bar > p { flex: 1 1 6rem; margin: 0 }

/* A phone has the app's links along the bottom. */
@media (width < 48rem) {
  .join-bar { bottom: calc(4.5rem + env(safe-area-inset-bottom)) }
}
