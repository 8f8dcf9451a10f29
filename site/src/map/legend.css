.legend, ul { display: flex; flex-wrap: wrap; align-items: center; gap: 0.3rem 1rem; }
.legend { justify-content: space-between; }
ul { margin: 0; padding: 0; color: var(--muted-foreground); font-size: 0.8rem; list-style: none; }
li { display: flex; align-items: center; gap: 0.4rem; margin: 0; }
select { width: auto; max-width: 100%; }

i { width: 0.75rem; height: 0.75rem; background: currentColor; }
.ground { border-radius: 2px; opacity: 0.3; }
.dot { border-radius: 50%; }
.ringed { border: 2px solid var(--background); outline: 2px solid; }

.placed {
  border: 1.5px solid;
  background: radial-gradient(closest-side, currentColor 70%, transparent 80%);
}

.flag { background: var(--alarm); clip-path: polygon(50% 0, 100% 100%, 0 100%); }
