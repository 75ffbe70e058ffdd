.notes { grid-area: notes; border: 0; color: var(--muted-foreground); font-size: 0.85rem }
ul { margin: 0.3rem 0 0; padding-left: 1.1rem }
li { margin: 0 0 0.2rem }
