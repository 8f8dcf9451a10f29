.piece { cursor: pointer; outline: none; }
.piece:hover { --halo: color-mix(in srgb, var(--foreground) 30%, transparent); }
.piece:focus-visible, .piece[aria-pressed="true"] { --halo: var(--foreground); }
