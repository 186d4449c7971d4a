#entry-title { outline: none; }
.opening { display: flex; flex-wrap: wrap; align-items: center; gap: 0.5rem 2rem; }

figure {
  display: grid;
  flex: 1 1 22rem;
  grid-template-columns: minmax(0, 1fr);
  justify-items: center;
  min-width: 0;
  font-size: 2.2rem;
}

figcaption { font-size: 0.85rem; }

.notes { display: grid; flex: 1 1 17rem; gap: 0.8rem; }
.note { font-size: 1.15rem; line-height: 1.4; }
dl { display: grid; grid-template-columns: 1fr auto; gap: 0; border-top: 1px solid var(--rule); }
dt, dd { padding: 0.1rem 0; border-bottom: 1px solid var(--rule); font-size: 0.95rem; }
dt { color: var(--faint-ink); }
dd { text-align: right; }
.carrying { display: flex; align-items: center; justify-content: space-between; font-weight: 700; }
.sizes { display: flex; flex-wrap: wrap; align-items: center; gap: 0.35rem; }

.mating {
  display: flex;
  flex-wrap: wrap;
  align-items: center;
  gap: 0.4rem 1.5rem;
  margin-top: 0.5rem;
}

.mating p { flex: 1 1 20rem; line-height: 1.35; }

h4 {
  margin-top: 0.8rem;
  padding: 0.15rem 0.6rem;
  color: var(--paper);
  background: var(--red);
  font-size: 0.75rem;
  letter-spacing: 0.11em;
  text-transform: uppercase;
}

.look-alikes {
  --rule: transparent;
  grid-template-columns: repeat(auto-fill, minmax(14rem, 1fr));
  border: 1px solid var(--red);
}
