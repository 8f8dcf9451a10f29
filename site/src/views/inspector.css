.inspector {
  display: grid;
  gap: 0.5rem;
  padding: 0.85rem 1rem;
  border: 1px solid var(--border);
  border-radius: 0.75rem;
  background: var(--card);
  font-size: 0.85rem;
  overflow-wrap: anywhere;
}

header {
  display: grid;
  grid-template-columns: 1fr auto auto;
  align-items: center;
  column-gap: 0.25rem;
}

header small { grid-column: 1 / -1; }
h2, h3, p, ol { margin: 0; }
h2 { font-size: 1.05rem; }
h3 { font-size: 0.85rem; }
small { color: var(--muted-foreground); font-size: 0.76rem; }
ol { padding: 0; list-style: none; }

li {
  display: grid;
  grid-template-columns: 1fr auto;
  align-items: center;
  column-gap: 0.5rem;
  margin: 0;
  padding-block: 0.3rem;
  border-top: 1px solid var(--border);
}

li button { min-width: 4.2rem; }
.bids li { grid-template-columns: 1fr auto auto; }
.bids small { grid-area: 2 / 1 / auto / 3; padding-left: 0.95rem; }
.bids button { grid-area: 1 / 3; }
.bids li:first-child > :global(span):not(.load) { font-weight: 700; }
.total, .load { font-variant-numeric: tabular-nums; }
.load { grid-area: 2 / 3; justify-self: end; font-size: 0.76rem; }

@media (min-width: 48rem) {
  .inspector {
    position: absolute;
    inset: 0.75rem 0.75rem auto auto;
    width: min(22rem, 45%);
    max-height: calc(100% - 1.5rem);
    overflow-y: auto;
    box-shadow: 0 8px 28px rgb(0 0 0 / 0.16);
  }

  .inspector.west { inset: 0.75rem auto auto 0.75rem; }
}
