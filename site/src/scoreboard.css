.scoreboard {
  grid-area: score;
  display: grid;
  grid-template-columns: 1fr 1fr;
  gap: 0.75rem 1rem;
  margin: 0;
  padding: 0.9rem 1rem;
  border-radius: 12px;
  background: var(--panel);
}

dt {
  color: var(--muted-foreground);
  font-size: 0.72rem;
  letter-spacing: 0.08em;
  text-transform: uppercase;
  white-space: nowrap;
}

dd {
  margin: 0;
  font-size: 1.75rem;
  font-variant-numeric: tabular-nums;
  font-weight: 600;
  line-height: 1.2;
  white-space: nowrap;
}

.home dd { color: var(--amber) }
.urgent dd { color: var(--alarm) }

.drops { display: flex; align-items: center; height: 1.2em }

.drops :global(svg) {
  width: 0.85em;
  min-width: 0;
  height: 0.85em;
  flex: 0 1 auto;
  color: var(--scent);
  fill: currentColor;
  transition: color 300ms, fill 300ms;
}

.drops :global(.spent) { color: #5b524a; fill: transparent }

@media (orientation: portrait), (max-width: 600px), (max-height: 560px) {
  .scoreboard { grid-template-columns: 1fr 1.3fr minmax(0, 1.5fr) 1fr; gap: 0.5rem; padding: 0.35rem 0.7rem }
  dt { font-size: 0.62rem }
  dd { font-size: 1.2rem }
}
