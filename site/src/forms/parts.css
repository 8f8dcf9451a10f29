.machines { display: grid; gap: 0.375rem; }

/* What's typed already shows in the field. With no suggestion after it, the list would be empty. */
.machines :global([role="option"]):has(.as-typed),
.machines :global(.floating-panel):has(:global(:only-child) > .as-typed) { display: none; }

.spot { display: grid; grid-template-columns: 2fr 1fr; gap: 0.5rem 1rem; align-items: start; }
.picker { grid-row: span 2; }
.spot :global(svg) { border-radius: var(--radius); cursor: crosshair; }
.spot :global(text) { display: none; }
.remove { margin-right: auto; }
