@import "stet/look";

@palette { color: #23483a; gray: warm }

/* The book is paper and cloth, whatever the device's theme. */
:root {
  color-scheme: light;
  --cloth: #1f4034;
  --gilt: #e0c27a;
  --paper: #f6efdc;
  --ink: #2a2419;
  --faint-ink: #675d49;
  --rule: #d3c7a8;
  --red: #9c2f20;
  --radius: 2px;
  --font-size: 1rem;
  --font-sans: "Iowan Old Style", "Palatino Linotype", Palatino, "Book Antiqua", "Liberation Serif", Georgia, serif;
  --font-heading: var(--font-sans);
}

body {
  color: var(--ink);
  font-variant-numeric: lining-nums;
  background:
    repeating-linear-gradient(0deg, #ffffff0b 0 1px, transparent 1px 3px),
    repeating-linear-gradient(90deg, #00000026 0 1px, transparent 1px 3px),
    repeating-linear-gradient(90deg, #ffffff06 0 2px, transparent 2px 7px),
    var(--cloth);
}

h1, h2, h3, h4, p, ul, ol, dl, dd, figure { margin: 0; }
ul, ol { padding: 0; list-style: none; }

.cover { padding: 1.1rem 1.5rem 0.8rem; color: var(--gilt); }
.cover h1 { color: inherit; font-size: 1.7rem; font-weight: 600; letter-spacing: 0.14em; text-transform: uppercase; text-shadow: 0 -1px 0 #000a; }

.leaf { padding: 1.5rem 2rem; background: var(--paper); }
.gallery { display: grid; grid-template-columns: repeat(auto-fill, minmax(11.5rem, 1fr)); }
.entry-number { color: var(--red); }
