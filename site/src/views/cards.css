/* Each card takes two rows of its gallery, so that the pictures line up, and so do the names. */
.fitting {
  position: relative;
  display: grid;
  grid-row: span 2;
  grid-template: subgrid / minmax(0, 1fr);
  padding: 0.5rem 0.4rem 0.9rem;
  border-bottom: 1px solid var(--rule);
  text-align: center;
}

.fitting:hover { background: #fffaec; }
.picture { display: flex; align-items: center; justify-content: center; font-size: 1.15rem; }
.title { line-height: 1.25; }
.ends, .remark, .not-for-galvanized { font-size: 0.88rem; line-height: 1.3; }
.not-for-galvanized { margin-top: 0.4rem; }

.entry-name { all: unset; font-weight: 700; cursor: pointer; }
.entry-name:hover { text-decoration: underline; }
.entry-name:focus-visible { outline: 2px solid var(--red); }

/* The whole card opens the entry. */
.fitting .entry-name::after { content: ""; position: absolute; inset: 0; }
