.spot { display: grid; grid-template-columns: 2fr 1fr; gap: 0.5rem 1rem; align-items: start; }
.picker { grid-row: span 2; }
.spot :global(svg) { border-radius: var(--radius); cursor: crosshair; }
.spot :global(text) { display: none; }
