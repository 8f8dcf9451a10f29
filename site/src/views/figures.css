.figures {
  display: grid;
  grid-template-columns: repeat(auto-fit, minmax(6.5rem, 1fr));
  gap: 0.75rem 1rem;
  margin: 0;
}

dt, .note { color: var(--muted-foreground); font-size: 0.8rem; line-height: 1.3; }
dt { font-weight: 600; }
dd { margin: 0; }

.figure {
  font-size: clamp(1.2rem, 2vw, 1.6rem);
  font-weight: 700;
  letter-spacing: -0.02em;
  line-height: 1.25;
  font-variant-numeric: tabular-nums;
}
