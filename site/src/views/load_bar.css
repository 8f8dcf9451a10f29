.load-bar {
  position: relative;
  display: flex;
  height: 0.55rem;
  background: var(--muted);
  overflow-x: clip;
  print-color-adjust: exact;
}

.visits, .driving { flex: none; transition: width 0.2s; }
.visits { background: var(--tint); }
.driving { background: color-mix(in oklab, var(--tint) 42%, var(--paper)); }
.capacity { position: absolute; inset-block: -3px; width: 2px; background: var(--foreground); }

.load-key {
  --tint: var(--muted-foreground);
  display: flex;
  align-items: center;
  color: var(--muted-foreground);
  font-size: 0.75rem;
}

.load-key i { width: 0.55rem; height: 0.55rem; margin-inline: 0.6rem 0.25rem; }
.load-key .limit { width: 2px; height: 0.8rem; background: var(--foreground); }
