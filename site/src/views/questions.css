.pipes { display: grid; grid-template-columns: repeat(2, minmax(0, 1fr)); gap: 1.5rem; }

.narrowing {
  display: grid;
  grid-template-columns: repeat(auto-fit, minmax(7.5rem, 1fr));
  gap: 0 1.5rem;
  margin-top: 0.7rem;
  border-top: 1px solid var(--rule);
}

.aside { margin-top: 0.5rem; font-size: 0.82rem; line-height: 1.25; }

h3 { font-size: 1.05rem; }
.pipe-picture { display: flex; align-items: center; height: 5.4rem; font-size: 0.95rem; }
.pipe-picture.vague > :global(svg) { opacity: 0.45; }
.caption { color: var(--red); font-weight: 600; }
.vague + .caption { color: var(--faint-ink); font-weight: 400; font-style: italic; }
#reach h3, #reach .caption { text-align: right; }
#reach .pipe-picture { justify-content: flex-end; }

/* A slice of the wall, which hides the pipe's cut end. */
#wall .pipe-picture::before {
  content: "";
  z-index: 1;
  width: 1.1rem;
  height: 92%;
  margin-right: -0.7em;
  border-right: 1.5px solid var(--ink);
  background: repeating-linear-gradient(-45deg, var(--faint-ink) 0 1px, var(--paper) 1px 5px);
}

fieldset { display: block; min-width: 0; margin: 0.55rem 0 0; padding: 0; border: 0; }

legend {
  margin: 0;
  padding: 0;
  color: var(--faint-ink);
  font-size: 0.7rem;
  font-weight: 600;
  letter-spacing: 0.11em;
  text-transform: uppercase;
}

/* Each option is set like a line of an index, with dots that lead to its count. */
label {
  position: relative;
  display: flex;
  align-items: baseline;
  gap: 0.3rem;
  margin: 0 -0.35rem;
  padding: 0 0.35rem;
  font-size: 0.95rem;
  font-weight: 400;
  line-height: 1.32rem;
  white-space: nowrap;
  cursor: pointer;
}

label::after { content: ""; flex: 1; border-bottom: 1px dotted; opacity: 0.5; }
label:hover { background: var(--tint); }
label:has(:focus-visible) { outline: 2px solid var(--red); }
label.barren { color: #857a62; }
label.chosen { color: var(--paper); background: var(--cloth); }
/* The first option narrows nothing, so it's marked more quietly. */
label.chosen:first-of-type { color: inherit; background: var(--tint); }

input {
  position: absolute;
  inset: 0;
  width: 100%;
  height: 100%;
  margin: 0;
  opacity: 0;
  cursor: inherit;
}

.count { order: 1; font-variant-numeric: tabular-nums; }

/* The sizes share one line, where there is room. */
@media (min-width: 30rem) {
  .across { display: flex; margin-inline: -0.35rem; }
  .across legend { padding-left: 0.35rem; }

  .across label {
    flex: 1;
    flex-direction: column;
    align-items: center;
    gap: 0;
    margin: 0;
    padding: 0.15rem 0;
    line-height: 1.05rem;
  }

  .across label::after { content: none; }
  .across .count { font-size: 0.82rem; }
}

@media (pointer: coarse), (max-width: 60rem) {
  label { line-height: 2.1rem; }
}

/* Where the answers are below the questions, this button stays in sight to lead to them. */
.jump { display: none; }

@media screen and (max-width: 60rem) {
  .jump {
    position: sticky;
    bottom: 0.6rem;
    z-index: 2;
    display: flex;
    width: 100%;
    margin-top: 1rem;
    border: 0;
    color: var(--paper);
    background: var(--red);
    font-size: 1.05rem;
  }
}
