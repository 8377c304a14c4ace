.question-fields {
  display: grid;
  grid-template-columns: minmax(0, 1fr) 5rem auto;
  align-items: end;
  gap: 0.75rem;
  flex: 1;
  padding-block: 0.5rem;
}

.asked { grid-column: 1 / -1 }
textarea { min-height: 0 }
