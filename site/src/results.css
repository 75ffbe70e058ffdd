.results {
  grid-area: advice / advice / notes / notes;
  display: grid;
  gap: 0.7rem;
  align-content: start;
}

h2 { margin: 0; font-size: 1.45rem; outline: none }
p { margin: 0 }
#summary { margin-top: -0.5rem; color: var(--muted-foreground) }

.goals { display: grid; gap: 0.2rem; margin: 0; padding: 0; list-style: none }
.goals li { display: flex; align-items: center; gap: 0.5rem; margin: 0; color: var(--muted-foreground) }
.goals .met { color: var(--foreground) }
.goals :global(svg) { width: 1.25rem; height: 1.25rem }
.goals .met :global(svg) { color: var(--amber); fill: currentColor }

.buttons { display: grid; grid-template-columns: 1fr 1fr; gap: 0.5rem }
.whole-row { grid-column: 1 / -1 }

.legend { display: flex; justify-content: space-between; color: var(--muted-foreground); font-size: 0.85rem }
.legend span::before { content: "●"; margin-right: 0.35em }
.legend .home::before { color: #ffa03c }
.legend .lost::before { color: #f0569b }
.legend .yours::before { color: var(--scent) }

.picture canvas { cursor: default; touch-action: auto }

@media (prefers-reduced-motion: no-preference) {
  .picture { animation: develop 1.2s ease-out }
}

@keyframes develop { from { opacity: 0.2 } }

/* On a phone the buttons come first, so that they show without scrolling. */
@media (orientation: portrait) and (max-width: 600px) {
  .results { gap: 0.5rem }
  h2 { font-size: 1.2rem }
  .goals, .legend { order: 1 }
  .picture { max-width: max(13rem, (100dvh - 24rem) * 3 / 4) }
}
