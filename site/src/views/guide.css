.kinds {
  display: grid;
  grid-template-columns: repeat(auto-fill, minmax(min(19rem, 100%), 1fr));
  gap: 0 2.5rem;
}

.kinds li { padding: 0.6rem 0 1rem; border-top: 1px solid var(--rule); }
.kinds h3 { font-size: 1.1rem; }
.kinds p { line-height: 1.35; }

.pair { display: flex; justify-content: center; gap: 0.5rem; margin-bottom: 0.3rem; }

figure {
  display: grid;
  grid-template: 8.2rem auto / minmax(0, 1fr);
  place-items: center;
  min-width: 0;
  font-size: 1.4rem;
}

figcaption { font-size: 0.88rem; }
