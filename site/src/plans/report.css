.report { display: grid; grid-template-columns: minmax(0, 1fr); gap: 1rem; }

header {
  display: flex;
  flex-wrap: wrap;
  justify-content: space-between;
  align-items: center;
  gap: 0.75rem;
}

h2 { font-size: 1.5rem; overflow-wrap: anywhere; }
h3 { margin: 1rem 0 -0.5rem; break-after: avoid; }
.summary { display: grid; gap: 1rem 2rem; }

.frame {
  overflow: hidden;
  border: 1px solid var(--border);
  border-radius: 0.75rem;
  align-self: start;
}

@media print, (min-width: 44rem) {
  .summary { grid-template-columns: minmax(0, 48rem) 11rem; }
}

@media print {
  /* At full size, the table of workloads is too wide for an upright sheet. */
  .report { zoom: 0.62; }
  .buttons { display: none; }
}
