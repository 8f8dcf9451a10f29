header, .heading { display: flex; align-items: baseline; gap: 0.5rem; }
header { justify-content: space-between; flex-wrap: wrap; }
h2 { font-size: 0.95rem; }
ul { margin: 0.25rem -0.5rem 0; padding: 0; list-style: none; }
small { color: var(--muted-foreground); font-size: 0.78rem; line-height: 1.35; }

.pull-row {
  display: grid;
  gap: 0.25rem;
  padding: clamp(0.2rem, 4dvh - 1.6rem, 0.6rem) 0.5rem;
  border-radius: var(--radius);
}

.picked { background: color-mix(in oklab, var(--tint) 10%, transparent); }
.name { flex-shrink: 1; width: auto; font-weight: 600; overflow-wrap: anywhere; }
.name:hover { text-decoration: underline; }
.heading small { margin-left: auto; white-space: nowrap; }
.load { flex: none; min-width: 2.6rem; text-align: right; font-variant-numeric: tabular-nums; }

.slider {
  display: grid;
  grid-template-columns: 1.8rem 1fr 2.3rem;
  align-items: center;
  gap: 0.5rem;
  color: var(--muted-foreground);
  font-size: 0.8rem;
}

.reading { color: var(--foreground); text-align: right; font-variant-numeric: tabular-nums; }
.weights { --tint: var(--foreground); display: grid; gap: 0.4rem; }
.weights .slider { grid-template-columns: 4.2rem 1fr 5rem; }

/* A thin track with no fill, so that a slider isn't mistaken for the workload bar above it. */
input {
  appearance: none;
  width: 100%;
  height: 1.25rem;
  min-height: 0;
  margin: 0;
  background: linear-gradient(var(--input) 0 0) center / 100% 1px no-repeat;
  overflow: visible;
  cursor: ew-resize;
}

input::-webkit-slider-thumb {
  appearance: none;
  box-shadow: none;
  width: 1.1rem;
  height: 1.1rem;
  border: 4px solid var(--tint);
  border-radius: 50%;
  background: var(--paper);
}

input::-moz-range-thumb {
  box-sizing: border-box;
  width: 1.1rem;
  height: 1.1rem;
  border: 4px solid var(--tint);
  border-radius: 50%;
  background: var(--paper);
}

@media (pointer: coarse) {
  input { height: 2.25rem; }
}
