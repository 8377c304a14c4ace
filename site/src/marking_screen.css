.desk { display: grid; grid-template-columns: 12rem minmax(0, 1fr); gap: 1rem 2rem; align-items: start }
.piles { display: grid; gap: 0.6rem; padding: 0; list-style: none }
.question-tabs :global([role=tab]) { justify-content: space-between }

@media (width < 48rem) {
  .desk { grid-template-columns: minmax(0, 1fr) }
  .question-tabs { flex-direction: row; overflow-x: auto }
}
