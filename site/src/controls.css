.controls {
  grid-area: controls;
  display: grid;
  grid-template-columns: 1fr 1fr;
  gap: 0.5rem;
}

button { justify-content: start; min-width: 0; min-height: 2.4rem }
button[aria-pressed=true] { background: #17413d; color: #c9fff8 }
kbd { margin-left: auto; opacity: 0.7 }

@media (orientation: portrait), (max-width: 600px) {
  .controls { grid-template-columns: 5fr 7fr 5fr 6fr 5fr; gap: 0.35rem }
  button { justify-content: center; gap: 0.3rem; padding: 0 }
  kbd { display: none }
}

/* All five stay in one row, so that Take back is in view whenever Pause is. */
@media (max-width: 440px) {
  button { flex-direction: column; gap: 0; font-size: 0.8rem }
}
