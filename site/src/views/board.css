.board { display: grid; grid-template-columns: minmax(0, 1fr); gap: 1.5rem; align-items: start; }
.overview, .consequences, aside { display: grid; grid-template-columns: minmax(0, 1fr); gap: 0.75rem; }
aside { padding: 1rem; border: 1px solid var(--border); border-radius: 0.75rem; background: var(--card); }
.stage { position: relative; }
.frame { overflow: hidden; border: 1px solid var(--border); border-radius: 0.75rem; }

/* The sliders come first for the Tab key, but on a phone the map is above them. */
.overview { order: -1; }

.actions { display: flex; flex-wrap: wrap; gap: 0.4rem; }
.actions .primary { flex: 1; }

@media screen and (min-width: 60rem) {
  /* The map is as wide as the window's height allows. */
  .board { grid-template-columns: minmax(0, max(46rem, (100dvh - 14rem) * 1.46)) 23rem; justify-content: center; }

  aside { position: sticky; top: 4.5rem; grid-area: 1 / 2 / span 2; max-height: calc(100dvh - 5.5rem); overflow-y: auto; }
}
