/* A mark is ringed, as a teacher's pen would do it. */
.score {
  display: grid;
  flex: none;
  place-items: center;
  width: 3.2rem;
  height: 3rem;
  border: 2px solid var(--credit);
  border-radius: 52% 48% 55% 45% / 48% 55% 45% 52%;
  background: var(--credit-soft);
  color: var(--credit);
  font: 700 1.2rem var(--font-heading);
  rotate: -6deg;
}
