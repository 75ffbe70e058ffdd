.toolbar { grid-area: score; display: grid; grid-template-columns: repeat(4, 1fr); gap: 0.35rem }
.toolbar button { min-width: 0; min-height: 2.4rem; padding: 0; gap: 0.2rem }
.toolbar button:not([aria-pressed]) { grid-column: span 2; gap: 0.5rem }
.toolbar button[aria-pressed=true] { background: #17413d; color: #c9fff8 }

.settings { grid-area: controls; display: grid; gap: 0.6rem }
.settings :global(p) { margin: 0 }
.settings :global(.selection) { display: flex; align-items: center; justify-content: space-between }
.settings :global(.fields) { display: flex; gap: 0.5rem }
.settings :global(label) { flex: 1 1 0; min-width: 0; margin: 0 }
.settings :global(.longer) { flex-grow: 2 }
.settings :global(input), .settings :global(select) { width: 100%; min-width: 0 }
