.machines { display: grid; gap: 0.375rem; }
.spot { display: grid; grid-template-columns: 2fr 1fr; gap: 0.5rem 1rem; align-items: start; }

.spot :global(svg) {
  grid-row: span 2;
  border-radius: var(--radius);
  cursor: crosshair;
  touch-action: none;
}

.spot :global(text) { display: none; }
.remove { margin-right: auto; }
