/* The row keeps its height whatever the note says, so a click that leaves the field still lands. */
.gap-field {
  display: grid;
  grid-template-columns: auto 7.5rem minmax(0, 1fr);
  align-items: center;
  gap: 0.2rem 0.7rem;
  margin-top: 0.7rem;
  padding-top: 0.6rem;
  border-top: 1px solid var(--rule);
}

label { margin: 0; font-size: 1.05rem; font-weight: 600; }
.input { border-color: var(--faint-ink); }
input { min-width: 0; font-size: 1rem; }
p { display: flex; align-items: center; min-height: 2.5em; font-size: 0.82rem; line-height: 1.25; }
.refused { color: var(--red); font-style: normal; font-weight: 600; }

@media (max-width: 30rem) {
  .gap-field { grid-template-columns: auto minmax(0, 1fr); }
  p { grid-column: 1 / -1; }
}
