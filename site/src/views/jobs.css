.jobs {
  --measure-size: 5px;
  display: grid;
  grid-template-columns: repeat(auto-fit, minmax(12rem, 1fr));
  gap: 0.8rem;
  margin: 0.8rem 0 1rem;
}

button {
  all: unset;
  box-sizing: border-box;
  display: grid;
  grid-template: 1fr auto / minmax(0, 1fr);
  place-items: center;
  width: 100%;
  height: 100%;
  padding: 0.6rem;
  border: 3px double var(--faint-ink);
  font-size: 0.8rem;
  cursor: pointer;
}

button:hover { background: #fffaec; }
button:focus-visible { outline: 2px solid var(--red); }
span { margin-top: -0.6rem; font-size: 1rem; font-weight: 700; }
