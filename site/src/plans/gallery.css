.gallery {
  display: grid;
  grid-template-columns: repeat(auto-fill, minmax(min(12.5rem, 45%), 1fr));
  gap: 1rem;
  margin: 0 0 2rem;
  padding: 0;
  list-style: none;
}

li { margin: 0; }

.plan-card {
  display: grid;
  grid-template-columns: minmax(0, 1fr);
  gap: 0.1rem;
  width: 100%;
  padding: 0 0 0.6rem;
  overflow: hidden;
  border: 1px solid var(--border);
  border-radius: 0.75rem;
  background: var(--card);
  text-align: start;
}

.plan-card[aria-pressed="true"] { box-shadow: 0 0 0 2px var(--foreground); }
.plan-card :global(svg) { width: 100%; height: auto; }
.plan-card :global(text) { display: none; }
strong { padding: 0.5rem 0.75rem 0.15rem; overflow-wrap: anywhere; }
span { display: flex; justify-content: space-between; padding-inline: 0.75rem; font-size: 0.8rem; }

@media print {
  .gallery { display: none; }
}
