@import "stet/look";

@palette { color: #ffb454; gray: warm }

:root {
  --font-heading: "Iowan Old Style", "Palatino Linotype", Palatino, Georgia, serif;
  --night: #110e0b;
  --panel: #1d1813;
  --amber: #ffb454;
  --scent: #5fe0d0;
  --alarm: #ff7a6b;
}

body { display: grid; min-height: 100dvh; background: var(--night) }

/* The panel's top stays put when the results replace the controls. */
.game {
  display: grid;
  grid-template:
    "header stage"
    "levels stage"
    "score stage"
    "advice stage"
    "controls stage"
    "notes stage" 1fr
    / 19rem minmax(0, 1fr);
  align-items: start;
  gap: 1rem 1.5rem;
  width: 100%;
  max-width: calc((100dvh - 2.5rem) * 4 / 3 + 23rem);
  margin: auto;
  padding: 1.25rem;
  background: none;
}

.game > header { grid-area: header; display: grid; grid-template-columns: 1fr auto; align-items: center }
.game > header button { background: none }
.game > header p { grid-column: 1 / -1; margin: 0.4rem 0 0; color: var(--muted-foreground) }
h1, h2 { font-family: var(--font-heading) }
h1 { margin: 0; font-size: 2.1rem }

.advice {
  grid-area: advice;
  min-height: 4.6em;
  margin: 0;
  padding-left: 0.8rem;
  border-left: 3px solid var(--scent);
}

.advice.alarm { border-color: var(--alarm); color: var(--alarm); font-weight: 600 }

.made-bar { grid-column: 1 / -1; display: grid; grid-template-columns: 1fr 1fr; gap: inherit }
.made-bar button { min-width: 0; min-height: 2.4rem; padding: 0 }
.made-bar p, .made-bar .whole-row { grid-column: 1 / -1 }
.made-bar p { margin: 0; color: var(--muted-foreground) }

.stage { grid-area: stage; position: sticky; top: 1.25rem }

.field {
  position: relative;
  aspect-ratio: 4 / 3;
  border-radius: 14px;
  overflow: hidden;
}

.field > canvas {
  position: absolute;
  inset: 0;
  width: 100%;
  height: 100%;
  cursor: crosshair;
  touch-action: none;
}

.field:has(:focus-visible) { outline: 2px solid var(--amber) }

/* On an upright or a narrow screen the panel's parts go above and below the field. */
@media (orientation: portrait), (max-width: 600px) {
  .game {
    grid-template: "header" "levels" "score" "stage" "advice" "controls" "notes" / minmax(0, 1fr);
    gap: 0.5rem;
    max-width: none;
    margin: 0;
    padding: 0.4rem 0.6rem 0.8rem;
    align-content: start;
  }

  .game > header p { display: none }
  h1 { font-size: 1.4rem }
  .advice { min-height: 3em }
  .stage { position: static }
}

/* On a phone the field is turned on its side, to be as large as it can. */
@media (orientation: portrait) and (max-width: 600px) {
  .field { aspect-ratio: 3 / 4; width: min(100%, max(17rem, (100dvh - 19.5rem) * 3 / 4)); margin: auto }
}

/* In a split screen, or zoomed in, the whole field still fits in the window. */
@media (orientation: landscape) and (max-width: 600px) {
  .field { width: min(100%, (100dvh - 1rem) * 4 / 3); margin: auto }
}

@media (orientation: landscape) and (min-width: 601px) and (max-height: 560px) {
  .game { gap: 0.5rem 1rem; max-width: calc((100dvh - 1rem) * 4 / 3 + 21rem); padding: 0.5rem }
  .game > header p { display: none }
  h1 { font-size: 1.4rem }
  .stage { top: 0.5rem }
}
