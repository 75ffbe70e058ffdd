header { display: flex; align-items: center; justify-content: space-between }
h2 { margin: 0 }
h2 small { color: var(--muted-foreground); font: 0.85rem var(--font-sans) }

ul { outline: none }
li { flex-wrap: wrap }
.about { flex: 1 1 11rem; min-width: 0; overflow-wrap: anywhere }
.actions { display: flex; flex: none; gap: 0.3rem }

.stars { margin-right: 0.5em }
