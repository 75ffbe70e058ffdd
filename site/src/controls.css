.controls {
  grid-area: controls;
  display: grid;
  grid-template-columns: 1fr 1fr;
  gap: 0.5rem;
}

button { justify-content: start; min-width: 0; min-height: 2.4rem }
button[aria-pressed=true] { background: #17413d; color: #c9fff8 }
kbd { margin-left: auto; opacity: 0.7 }

@media (orientation: portrait), (max-width: 600px) {
  .controls { grid-template-columns: repeat(4, 1fr); gap: 0.35rem }
  button { justify-content: center; gap: 0.3rem; padding: 0 }
  kbd { display: none }
}
