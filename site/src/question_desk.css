ol { display: grid; gap: 0.6rem; padding: 0; list-style: none }
.blanks { flex: 1 1 10rem }
.hints span { margin-inline-end: 1.25rem }
