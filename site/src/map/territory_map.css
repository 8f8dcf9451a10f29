.piece { cursor: pointer; outline: none; }
.piece.faded { opacity: 0.22; }
.piece.faded :global(.ring) { pointer-events: none; }  /* A neighbor shows through it. */
.piece:hover { --halo: color-mix(in srgb, var(--foreground) 30%, transparent); }
.piece:focus-visible, .piece[aria-pressed="true"] { --halo: var(--foreground); }

/* While a piece is picked, a finger has to be able to drag it without scrolling the page. */
.territories:has([aria-pressed="true"]) { touch-action: none; }
