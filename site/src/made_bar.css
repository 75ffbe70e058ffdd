.made-bar { grid-column: 1 / -1; display: grid; grid-template-columns: 1fr 1fr; gap: inherit }
button { min-width: 0; min-height: 2.4rem; padding: 0 }
p { grid-column: 1 / -1; margin: 0; color: var(--muted-foreground) }
