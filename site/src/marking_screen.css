.keys { outline: none }
.desk { display: grid; grid-template-columns: 12rem minmax(0, 1fr); gap: 1rem 2rem; align-items: start }
.question-tabs :global([role=tab]) { justify-content: space-between }

@media (width < 48rem) {
  .desk { grid-template-columns: minmax(0, 1fr) }
  .question-tabs { flex-direction: row; overflow-x: auto }
}
