.piece { cursor: pointer; outline: none; }
.piece.faded { opacity: 0.22; }
.piece.faded :global(.ring) { pointer-events: none; }  /* A neighbor shows through it. */

.halo { fill: none; stroke-width: 0.4; pointer-events: none; }
.near-miss > .halo { pointer-events: fill; }
.piece:hover > .halo { stroke: color-mix(in srgb, var(--foreground) 30%, transparent); }
.piece:is(:focus-visible, [aria-pressed="true"]) > .halo { stroke: var(--foreground); }
