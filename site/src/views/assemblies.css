.assembly {
  display: flex;
  flex-wrap: wrap;
  align-items: center;
  gap: 0 1.5rem;
  padding: 0.7rem 0;
  border-bottom: 1px solid var(--rule);
  break-inside: avoid;
}

.assembly:last-child { border-bottom: 0; }

.picture {
  display: flex;
  flex: 3 1 25rem;
  justify-content: center;
  min-width: 0;
  font-size: 1.4rem;
}

.bill { flex: 2 1 18rem; }
.overall { display: inline; font-size: 1.25rem; }
.cut { color: var(--red); font-size: 1.25rem; font-weight: 700; }
.gap, .ends, .caution { font-size: 0.88rem; line-height: 1.3; }

ol { counter-reset: piece; }
ol li { position: relative; margin-top: 0.4rem; line-height: 1.3; counter-increment: piece; }
.numbered li { padding-left: 1.8rem; }

.numbered li::before {
  content: counter(piece);
  position: absolute;
  left: 0;
  width: 1.3rem;
  border: 1px solid;
  border-radius: 50%;
  font-size: 0.85rem;
  line-height: calc(1.3rem - 2px);
  text-align: center;
}

.caution { margin-top: 0.4rem; color: var(--red); font-style: italic; }
.caution::before { content: "Caution. "; font-style: normal; font-weight: 600; }

/* A bridge is longer than a chain, and is drawn smaller to fit, so its figures have to be larger. */
.bridge { --measure-size: 4.4px; }

@media (max-width: 30rem) {
  .bridge { --measure-size: 6.2px; }
}
