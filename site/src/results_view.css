.total { font: 1.5rem var(--font-heading) }
.total strong { font-size: 3rem; color: var(--primary-text) }

.answer {
  display: flex;
  align-items: center;
  justify-content: space-between;
  gap: 1rem;
  padding-top: 0.75rem;
  border-top: 1px dashed var(--input);
}
