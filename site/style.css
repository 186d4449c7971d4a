@import "stet/look";

@palette { color: #23483a; gray: warm }

/* The book is paper and cloth, whatever the device's theme. */
:root {
  color-scheme: light;
  --cloth: #1f4034;
  --gilt: #e0c27a;
  --paper: #f6efdc;
  --ink: #2a2419;
  --faint-ink: #675d49;
  --rule: #d3c7a8;
  --tint: #e9dfc2;
  --red: #9c2f20;
  --radius: 2px;
  --font-size: 1rem;
  --font-sans: "Iowan Old Style", "Palatino Linotype", Palatino, "Book Antiqua",
    "Liberation Serif", Georgia, serif;
  --font-heading: var(--font-sans);
}

body {
  color: var(--ink);
  font-variant-numeric: lining-nums;
  background:
    repeating-linear-gradient(0deg, #ffffff0b 0 1px, transparent 1px 3px),
    repeating-linear-gradient(90deg, #00000026 0 1px, transparent 1px 3px),
    repeating-linear-gradient(90deg, #ffffff06 0 2px, transparent 2px 7px),
    var(--cloth);
}

h1, h2, h3, h4, p, ul, ol, dl, dd, figure { margin: 0; }
ul, ol { padding: 0; list-style: none; }

/* Stet's tables, fields and dialogs take their colors from these. */
.book, .book dialog {
  --background: var(--paper);
  --card: var(--paper);
  --popover: var(--paper);
  --border: var(--rule);
  --muted: var(--tint);
  --secondary: var(--tint);
  --destructive: var(--red);
}

.book {
  display: flex;
  flex-direction: column;
  max-width: 100rem;
  height: 100dvh;
  margin: auto;
  padding: 0 1.6rem 1.1rem;
  color: var(--ink);
  background: none;
}

.cover {
  display: flex;
  flex-wrap: wrap;
  align-items: end;
  justify-content: space-between;
  gap: 0 2rem;
  padding: 0.8rem 1.8rem 0;
  color: var(--gilt);
}

.cover h1 {
  padding-bottom: 0.6rem;
  color: inherit;
  font-size: 1.7rem;
  font-weight: 600;
  letter-spacing: 0.14em;
  text-transform: uppercase;
  text-shadow: 0 -1px 0 #000a;
}

/* The chapters are tabs that stand up from the top of the pages. */
.cover [role="tablist"] { gap: 0.3rem; margin: 0; border: 0; box-shadow: none; }

.cover [role="tab"] {
  margin: 0;
  padding: 0.35rem 1rem;
  border: 0;
  border-radius: 6px 6px 0 0;
  color: var(--ink);
  background: #c2b38b;
  box-shadow: inset 0 -5px 5px -4px #0006;
  font-size: 1rem;
}

.cover [role="tab"][aria-selected="true"] { background: var(--paper); box-shadow: none; }
[role="tabpanel"] { display: block; margin: 0; padding: 0; }

/* The shadows on either side are the edges of the pages beneath. */
.spread {
  display: flex;
  flex: 1;
  min-height: 0;
  box-shadow:
    -2px 1px 0 #cfc3a3, -4px 2px 0 #efe6cd, -6px 3px 0 #c4b795, -8px 4px 0 #e6dcc0,
    2px 1px 0 #cfc3a3, 4px 2px 0 #efe6cd, 6px 3px 0 #c4b795, 8px 4px 0 #e6dcc0,
    0 6px 18px 6px #0007;
}

.leaf {
  position: relative;
  flex: 1;
  min-width: 0;
  padding: 1rem 2.4rem 1.2rem;
  overflow-y: auto;
  background: var(--paper);
  scrollbar-width: thin;
  scrollbar-color: var(--rule) transparent;
}

.verso {
  flex: 0 0 31.5rem;
  padding-left: 1.8rem;
  background: linear-gradient(to left, #5a47204d, #5a472012 0.9rem, transparent 2.6rem), var(--paper);
}

.recto {
  background: linear-gradient(to right, #5a472066, #5a472017 0.7rem, transparent 2.4rem), var(--paper);
}

#entry {
  --measure-size: 2.6px;
  width: 56rem;
  max-width: calc(100vw - 1rem);
  max-height: calc(100dvh - 2rem);
  padding: 1rem clamp(1rem, 4vw, 2.2rem) 1.8rem;
  gap: 0;
  color: var(--ink);
  background: var(--paper);
}

#entry::backdrop { background: #0d1d17b8; }
:root:has(:modal) { overflow: hidden; }

.running-head {
  display: flex;
  flex-wrap: wrap;
  align-items: center;
  gap: 0.4rem;
  min-height: 2.4rem;
  margin-bottom: 0.6rem;
  padding-bottom: 0.3rem;
  border-bottom: 3px double var(--ink);
}

.running-head h2 {
  margin-right: auto;
  font-size: 0.95rem;
  letter-spacing: 0.15em;
  text-transform: uppercase;
}

.running-head p { font-style: italic; }

.subhead {
  display: flex;
  justify-content: space-between;
  margin-top: 1rem;
  border-bottom: 1px solid var(--ink);
  font-size: 1.15rem;
  font-style: italic;
}

.preface { max-width: 44rem; margin-bottom: 0.5rem; line-height: 1.4; }
.nothing { padding: 0.8rem 0; }
.aside { color: var(--faint-ink); font-style: italic; }

button.small {
  border: 1px solid var(--faint-ink);
  color: var(--ink);
  background: none;
  box-shadow: none;
}

button.small:hover:enabled { background: var(--tint); }

.gallery {
  display: grid;
  grid-template-columns: repeat(auto-fill, minmax(min(11.5rem, 50%), 1fr));
}

.stamp {
  display: inline-block;
  margin: 0 0.5rem;
  padding: 0 0.35rem;
  border: 1px solid var(--cloth);
  color: var(--cloth);
  font-size: 0.68rem;
  font-weight: 700;
  letter-spacing: 0.07em;
  text-transform: uppercase;
  vertical-align: 0.15em;
  white-space: nowrap;
}

.stamp.stopgap { border-color: var(--red); color: var(--red); }
.stamp.whole { color: var(--paper); background: var(--cloth); }
.entry-number { color: var(--red); }

.leaf table :is(tr, th, td) { background: var(--paper); }
.leaf td { white-space: normal; }

/* A pipe that's drawn by itself has the color that its kind usually has. */
[data-end] { --pipe: #ddb957; --pipe-line: var(--ink); }
[data-end="iron"] { --pipe: #aab4b6; }
[data-end="copper"] { --pipe: #dc9062; }
[data-end="lead"] { --pipe: #8b8c98; }
[data-end="pvc"] { --pipe: #fdfdfb; }
[data-end="cpvc"] { --pipe: #f0dfae; }
[data-end="pex"] { --pipe: #8aa9c9; }

/* On a narrow screen the two pages follow one another, and the window scrolls. */
@media (max-width: 60rem), print {
  .book { height: auto; padding: 0 0.5rem 1rem; }
  .cover { padding-inline: 0.5rem; }
  .cover h1 { font-size: 1.25rem; }
  .cover [role="tab"] { padding-inline: 0.7rem; }
  .running-head h2 { font-size: 0.85rem; letter-spacing: 0.06em; }
  .spread { --measure-size: 4.4px; display: block; box-shadow: none; }
  .book:not([data-chapter="fittings"]) .verso { display: none; }
  .leaf { padding: 0.8rem 1rem 1.2rem; overflow: visible; background: var(--paper); }
}
