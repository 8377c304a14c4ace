header { margin: 0 }

/* A quiz's link covers its whole row. */
li { position: relative; align-items: center }
li a { font-size: 1.05rem; font-weight: 600; text-decoration: none }
li a::after { content: ""; position: absolute; inset: 0 }
li:hover a { text-decoration: underline }

.total { font: 700 1.25rem var(--font-heading) }
