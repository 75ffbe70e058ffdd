nav { grid-area: levels; display: grid; grid-template-columns: 1fr auto; align-items: center; gap: 0.4rem }

p { margin: 0; font-family: var(--font-heading); font-size: 1.2rem; overflow-wrap: anywhere }
p span { margin-right: 0.2em; color: var(--muted-foreground) }

.levels { grid-column: 1 / -1; display: grid; grid-auto-flow: column; grid-auto-columns: 1fr; gap: 0.25rem }

.levels button {
  flex-direction: column;
  gap: 0;
  min-width: 0;
  height: 2.6rem;
  padding: 0;
  background: var(--panel);
  line-height: 1.2;
}

.levels button:hover { background: #332a21 }
.levels button[aria-current=true] { background: #3d2c17; box-shadow: inset 0 0 0 1.5px var(--amber) }

small { font-size: 0.55rem }

@media (orientation: portrait), (max-width: 600px), (max-height: 560px) {
  nav { gap: 0.2rem }
  p { font-size: 1rem }
  .levels button { height: 2.3rem }
}
