@import "stet/look";

@palette { color: #ffb454; gray: warm }

:root {
  --font-heading: "Iowan Old Style", "Palatino Linotype", Palatino, Georgia, serif;
  --night: #110e0b;
  --amber: #ffb454;
  --scent: #5fe0d0;
  --alarm: #ff7a6b;
}

body { background: var(--night) }

.game {
  display: grid;
  grid-template: "header stage" auto "panel stage" 1fr / 19rem minmax(0, 1fr);
  gap: 0.75rem 1.5rem;
  height: 100dvh;
  max-width: calc(133dvh + 22rem);
  margin: auto;
  padding: 1.25rem;
  background: none;
}

.game > header { grid-area: header }

/* The field is as large as it can be while it keeps its shape. */
.stage {
  grid-area: stage;
  container-type: size;
  display: grid;
  place-items: center;
}

.field {
  position: relative;
  width: min(100cqw, 100cqh * 4 / 3);
  aspect-ratio: 4 / 3;
  border-radius: 14px;
  overflow: hidden;
}

.field > canvas {
  position: absolute;
  inset: 0;
  width: 100%;
  height: 100%;
}
