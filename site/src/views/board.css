.board { display: grid; grid-template-columns: minmax(0, 1fr); gap: 1.5rem; align-items: start; }

.overview, .consequences, aside {
  display: grid;
  grid-template-columns: minmax(0, 1fr);
  gap: 0.75rem;
}

aside {
  padding: 1rem;
  border: 1px solid var(--border);
  border-radius: 0.75rem;
  background: var(--card);
}

.stage { position: relative; }
.frame { overflow: hidden; border: 1px solid var(--border); border-radius: 0.75rem; }

/* The zoom buttons keep clear of the scale, and cover no more of the map than they have to. */
.frame :global(.zoomable-buttons) { inset: auto 0.5rem 5% auto; flex-direction: column-reverse; }
.frame :global(.zoomable-buttons :is(:disabled, [aria-disabled="true"])) { display: none; }

.actions { display: flex; flex-wrap: wrap; gap: 0.4rem; }
.actions .primary { flex: 1; }
.placements { display: flex; align-items: center; gap: 0.4rem; margin-left: auto; }
.placements span { color: var(--muted-foreground); }

@media screen and (min-width: 60rem) {
  /* The map is as wide as the window's height allows. */
  .board {
    grid-template-columns: minmax(0, max(46rem, (100dvh - 14rem) * 1.46)) 23rem;
    justify-content: center;
  }

  aside {
    position: sticky;
    top: 4.5rem;
    grid-area: 1 / 2 / span 2;
    max-height: calc(100dvh - 5.5rem);
    overflow-y: auto;
  }
}

/* The sliders come first for the Tab key, but on a narrow screen the map is above them. */
.overview, .overview > :global(*), .stage > :global(*) { order: -1; }

/* On an upright phone, the map stays in view while the sliders scroll under it. */
@media screen and (width < 48rem) and (max-aspect-ratio: 2 / 3) {
  .board { gap: 0.75rem; }
  .overview, .stage { display: contents; }

  .frame {
    position: sticky;
    top: 0;
    z-index: 3;
    margin-inline: calc(-1 * var(--gutter));
    border-inline: 0;
    border-radius: 0;
  }
}
