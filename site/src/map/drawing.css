.sheet { display: block; width: 100%; background: var(--paper); user-select: none; }
text { dominant-baseline: central; }

.ground {
  fill: color-mix(in oklab, var(--tint) var(--wash), var(--paper));
  stroke: var(--paper);
  stroke-width: 0.9;
  stroke-linejoin: round;
}

.ground, .grid, .routes, .label, .placed, .initials { pointer-events: none; }
.grid line { stroke: var(--foreground); stroke-opacity: 0.09; stroke-width: 0.2; }
.grid text { fill: var(--muted-foreground); font-size: 2.5px; text-anchor: middle; }
.routes line { stroke: var(--tint); stroke-opacity: 0.45; stroke-width: 0.28; }
.routes.bold line { stroke-opacity: 0.9; stroke-width: 0.6; }

.dot { fill: var(--tint); stroke: var(--paper); stroke-width: 0.4; transition: fill 0.25s; }
.ring { fill: var(--paper); stroke: var(--tint); stroke-width: 0.8; }
.placed { fill: none; stroke: var(--foreground); stroke-width: 0.4; }

.flag {
  fill: var(--alarm);
  stroke: var(--paper);
  stroke-width: 0.8;
  stroke-linejoin: round;
  paint-order: stroke;
}

.exclamation { stroke: var(--paper); stroke-width: 0.7; stroke-linecap: round; }

.house {
  fill: var(--tint);
  stroke: var(--paper);
  stroke-width: 1.4;
  stroke-linejoin: round;
  paint-order: stroke;
}

.initials { fill: var(--paper); font-size: 3.6px; font-weight: 700; text-anchor: middle; }

.label {
  fill: var(--foreground);
  font-size: 3.4px;
  font-weight: 600;
  stroke: var(--paper);
  stroke-width: 1;
  stroke-linejoin: round;
  paint-order: stroke;
}

.home .label { white-space: pre; }
.label.tag { font-size: 3.1px; font-weight: 400; stroke-width: 0.8; }
.label .overloaded { fill: var(--alarm); }
.crosshair { fill: none; stroke: var(--foreground); stroke-width: 1.2; }

@media screen and (max-width: 40rem) {
  .label { font-size: 6px; }
}
