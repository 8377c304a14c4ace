.appealed { display: flex; align-items: center; gap: 1rem }
.argument { padding-inline-start: 1rem; border-inline-start: 3px solid var(--primary-text) }
.argument .written { font-style: italic }
form { max-width: none }
fieldset .row { --gap: 0.5rem 1.5rem }
