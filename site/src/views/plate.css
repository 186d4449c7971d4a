.plate { display: block; max-width: 100%; height: auto; fill: none; stroke-linejoin: round; }
.hatching { position: absolute; width: 0; height: 0; fill: var(--ink); }

/* In an assembly the pipes are left uncolored, so that the fittings stand out. */
g { --metal: var(--pipe, #ebe3cf); --line: var(--pipe-line, #7d7462); }
g[data-material] { --line: var(--ink); }
g[data-material="brass"] { --metal: #ddb957; }
g[data-material="copper"] { --metal: #dc9062; }
g[data-material="galvanized"] { --metal: #aab4b6; }
g[data-material="pvc"] { --metal: #fdfdfb; }
g[data-material="cpvc"] { --metal: #f0dfae; }
g[data-material="poly"] { --metal: #8aa9c9; }

.bore {
  fill: color-mix(in srgb, var(--metal) 74%, var(--line));
  stroke: var(--line);
  stroke-width: 0.2;
}

.skin { fill: var(--metal); stroke: var(--line); stroke-width: 0.28; }
.gleam { fill: #fff; opacity: 0.42; }
.shade { fill: var(--line); opacity: 0.17; }
.engraving { stroke: var(--line); stroke-width: 0.11; }
.edges { stroke: var(--line); stroke-width: 0.2; }
.wall { fill: color-mix(in srgb, var(--metal) 62%, #fff); }
.seals { fill: var(--line); opacity: 0.88; }

/* Neighbors are hatched in opposite directions, as a draftsman would do it. */
.hatch { fill: url(#hatch-rising); stroke: var(--line); stroke-width: 0.28; }
g:nth-of-type(even) .hatch { fill: url(#hatch-falling); }
g:not([data-material]) .hatch { fill-opacity: 0.45; }

.break { fill: var(--paper); }
.break-edges { stroke: var(--ink); stroke-width: 0.3; }
.center-line { stroke: var(--red); stroke-width: 0.16; stroke-dasharray: 4 0.9 0.7 0.9; }
.dimension { fill: var(--red); stroke: var(--red); stroke-width: 0.18; }
circle { stroke: var(--ink); stroke-width: 0.2; }
text { fill: var(--ink); font-size: 3.3px; text-anchor: middle; }
.measure { fill: var(--red); font-size: var(--measure-size, 3.6px); font-weight: 600; }
