h2 { margin-top: 1rem; font-size: 1.25rem }
.stats > div { padding-top: 0; border: 0 }
.tally { display: grid; grid-template-columns: minmax(0, 1fr) 25% 3rem; align-items: center }
.asked { display: grid; grid-template-columns: auto minmax(0, 1fr); gap: 0.3em }
.tally strong { text-align: end }
.bar { display: flex; height: 0.6rem; overflow: hidden; border-radius: 1rem; background: var(--accent) }
.bar span { background: var(--primary-text) }
