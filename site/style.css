@import "stet/look";

@palette { color: #ffb454; gray: warm }

:root {
  --font-heading: "Iowan Old Style", "Palatino Linotype", Palatino, Georgia, serif;
  --night: #110e0b;
  --panel: #1d1813;
  --amber: #ffb454;
  --scent: #5fe0d0;
  --alarm: #ff7a6b;
}

body { background: var(--night) }

.game {
  display: grid;
  grid-template:
    ". stage" 1fr
    "header stage"
    "levels stage"
    "score stage"
    "advice stage"
    "controls stage"
    ". stage" 1fr
    / 19rem minmax(0, 1fr);
  gap: 1rem 1.5rem;
  height: 100dvh;
  max-width: calc(133dvh + 22rem);
  margin: auto;
  padding: 1.25rem;
  background: none;
}

.game > header { grid-area: header; display: grid; grid-template-columns: 1fr auto; align-items: center }
.game > header button { background: none }
.game > header p { grid-column: 1 / -1; margin: 0.4rem 0 0; color: var(--muted-foreground) }
h1, h2 { font-family: var(--font-heading) }
h1 { margin: 0; font-size: 2.1rem }

.advice {
  grid-area: advice;
  min-height: 4.6em;
  margin: 0;
  padding-left: 0.8rem;
  border-left: 3px solid var(--scent);
}

.advice.alarm { border-color: var(--alarm); color: var(--alarm); font-weight: 600 }

/* The field is as large as it can be while it keeps its shape. */
.stage {
  grid-area: stage;
  container-type: size;
  display: grid;
  place-items: center;
}

.field {
  position: relative;
  width: min(100cqw, 100cqh * 4 / 3);
  aspect-ratio: 4 / 3;
  border-radius: 14px;
  overflow: hidden;
}

.field > canvas {
  position: absolute;
  inset: 0;
  width: 100%;
  height: 100%;
  cursor: crosshair;
  touch-action: none;
}

.field:has(:focus-visible) { outline: 2px solid var(--amber) }
