.unread { color: var(--red); font-weight: 600; }
.tools { margin: 0.8rem 0; }
.stepper { display: inline-flex; align-items: center; }
output { min-width: 2rem; color: var(--faint-ink); text-align: center; }
output.carried { color: var(--ink); font-weight: 700; }
