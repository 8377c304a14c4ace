.desk { display: grid; grid-template-columns: 12rem minmax(0, 1fr); gap: 1rem 2rem; align-items: start }
.alert { max-width: none }

/* The outline belongs to the pile that the keys will mark. */
.desk :global([role=tabpanel]) { outline: none }

.question-tabs { border: 0; box-shadow: none }

.question-tabs :global([role=tab]) {
  justify-content: space-between;
  margin: 0;
  padding-inline: 0.7rem;
  border: 0;
  border-radius: var(--radius);
  box-shadow: none;
}

.question-tabs :global([aria-selected=true]) { background: var(--selected); color: var(--primary-text) }

@media (width < 48rem) {
  .desk { grid-template-columns: minmax(0, 1fr) }
  .question-tabs { flex-direction: row; overflow-x: auto }
}
