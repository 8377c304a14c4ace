.pile {
  display: flex;
  flex-wrap: wrap;
  align-items: center;
  justify-content: end;
  gap: 0.5rem;
  margin: 0;
  scroll-margin: 6rem;
  padding: 0.75rem 1rem;
  border: 1px solid var(--border);
  border-radius: var(--radius);
  background: var(--card);
}

/* This is the pile that the keys will mark, so a phone has no need to show it. */
@media (width >= 48rem) {
  .pile[aria-current] { border-color: var(--ring); box-shadow: 0 0 0 1px var(--ring) }
}

/* The padding gives a finger more to hit. */
.pick { margin: -0.5rem -0.25rem -0.5rem -0.75rem; padding: 0.75rem }

.face { display: flex; flex: 1 1 14rem; align-items: center; gap: 1.25rem }
.pick + .face { flex-basis: 12rem }
.face p { overflow-wrap: anywhere }
.face .badge { margin-top: 0.25rem }
.part { display: flex; flex-wrap: wrap; align-items: baseline; gap: 0 0.6rem }

.sheets {
  --second-sheet: 3px 3px 0 -1px var(--credit-soft), 3px 3px 0 var(--credit);
  --third-sheet: 6px 6px 0 -1px var(--credit-soft), 6px 6px 0 var(--credit);
  display: grid;
  flex: none;
  place-items: center;
  width: 2.4rem;
  height: 2.8rem;
  border: 1px solid var(--credit);
  border-radius: 3px;
  background: var(--credit-soft);
  color: var(--credit);
  font-weight: 700;
}

.sheets.several { box-shadow: var(--second-sheet) }
.sheets.many { box-shadow: var(--second-sheet), var(--third-sheet) }

.points { display: flex; flex-wrap: wrap; gap: 0.3rem }
.points button { width: 2.5rem; height: 2.5rem; padding: 0; border-radius: 50%; font-weight: 700 }

.points button[aria-pressed=true] {
  border-color: var(--credit);
  background: var(--credit);
  color: var(--background);
}
