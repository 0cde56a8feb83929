@import "stet/look";

@palette { color: #a8452b; gray: warm }

:root {
  --font-heading: "Iowan Old Style", "Palatino Linotype", Palatino, Georgia, "Liberation Serif", serif;
  --paper: light-dark(#f7f0e3, #201b18);
  --pencil: #f2c230;
  --panel: light-dark(#fffaf0, #2b2521);
}

html, body { background: var(--paper) }

.page {
  /* The board is as large as it can be without making the window scroll. */
  --board-size: clamp(16rem, min(100dvh - 7rem, 100vw - 27rem), 56rem);
  width: fit-content;
  margin-inline: auto;
  padding: 1rem;
}

.page > header {
  display: flex;
  align-items: center;
  gap: 0.25rem;
  margin-bottom: 1rem;
}

h1 { flex: 1; margin: 0; font-size: 2rem; line-height: 1.1 }
h2 { margin: 0; font-family: var(--font-heading); font-size: 1.5rem }

main {
  display: grid;
  grid-template-columns: var(--board-size) 22rem;
  gap: 1.75rem;
  align-items: start;
}

/* The map stays in the window while the page scrolls to a hint's button, or to the finale's. */
.easel { position: sticky; top: 0.5rem; z-index: 1 }

aside { display: grid; grid-template-columns: minmax(0, 1fr); gap: 1rem }

aside p { margin: 0 }

.tally {
  display: flex;
  justify-content: space-between;
  margin-top: -0.5rem;
  color: var(--muted-foreground);
  font-size: 0.85rem;
}

/* It has room for its longest sentence, so that the buttons below it stay put. */
.message { min-height: 2lh; font-size: 1rem; line-height: 1.35 }

.tools { display: flex; gap: 0.5rem }
.tools .primary { flex: 1 }
.tools .pencil[aria-pressed="true"] { border-color: #39414d; background: var(--pencil); color: #33261f }

.stage:has(:focus-visible) { outline: 3px solid var(--ring); outline-offset: 2px }

.stage {
  position: relative;
  overflow: hidden;
  border-radius: 14px;
  background:
    radial-gradient(24% 5% at 22% 16%, rgb(255 255 255 / 0.55), transparent),
    radial-gradient(18% 4% at 32% 13%, rgb(255 255 255 / 0.45), transparent),
    radial-gradient(26% 4.5% at 80% 27%, rgb(255 255 255 / 0.5), transparent),
    linear-gradient(#7fa8c6, #e9dcc3 62%, #eecfa4);
  box-shadow: 0 10px 30px -12px rgb(51 38 31 / 0.55);
}

.stage.pencilling { box-shadow: 0 0 0 4px var(--pencil) }

/* It lies on the grass below the last row. */
.pencil-tag {
  position: absolute;
  inset: auto 0 0;
  display: flex;
  align-items: center;
  gap: 0.3em;
  width: fit-content;
  margin: 0 auto;
  padding-inline: 0.9em;
  border-radius: 0.6em 0.6em 0 0;
  background: var(--pencil);
  color: #33261f;
  font-size: clamp(0.65rem, 2.2vmin, 1rem);
  font-weight: 700;
  line-height: 1.35;
  pointer-events: none;
}

.pencil-tag svg { width: 1em; height: 1em }

.curtain {
  position: absolute;
  inset: 0;
  display: grid;
  place-items: center;
  margin: 0;
  background: #5f7847;
  color: white;
  font: 1.5rem var(--font-heading);
}

canvas { display: block; width: 100%; aspect-ratio: 1; cursor: crosshair; touch-action: none; user-select: none; outline: none }

canvas.model { cursor: grab; touch-action: pan-y }

@media (max-width: 52rem) {
  .page { --board-size: clamp(16rem, min(100svh - 4rem, 100vw - 19.5rem), 30rem); padding: 0.5rem 0.75rem }
  .page > header { margin-bottom: 0.6rem }
  h1 { font-size: 1.25rem }
  h2 { font-size: 1.15rem }
  main { grid-template-columns: var(--board-size) minmax(0, 22rem); gap: 0.6rem }
  aside { gap: 0.6rem }
  .tally { margin-top: -0.3rem }
}

/* The five buttons share one row, even at the size that a touch screen gives them. */
aside { container-type: inline-size }
.message + .tools { gap: 0.375rem }
.message + .tools button:not(.icon) { flex: 1 1 auto; gap: 0.3rem; padding-inline: 0.3rem; font-size: 0.875rem }

@container (width < 21rem) {
  .message + .tools button:not(.icon) svg { display: none }
}

/* With no room beside it, the map goes above the rest. */
@media (max-width: 52rem) and (orientation: portrait), (width < 35rem) {
  .page { width: auto; max-width: 38rem }
  main { display: block }
  .easel { position: static; padding-bottom: 0.6rem }
}

/* It stays there if that leaves room for a page of a hint, which then scrolls beneath it. */
@media (max-width: 52rem) and (orientation: portrait) and (min-height: 34rem) {
  html { --map-size: min(100vw - 1.5rem, 36.5rem, 100svh - 18rem); scroll-padding-top: calc(var(--map-size) + 0.85rem) }
  .easel { position: sticky; top: 0; padding-top: 0.25rem; background: var(--paper) }
  .stage { max-width: var(--map-size); margin-inline: auto }
}

/* On a short phone everything closes up, so that the map, the rack and the buttons show together. */
@media (max-width: 52rem) and (orientation: portrait) and (34rem <= height < 48rem) {
  html { --map-size: clamp(16rem, min(100vw - 1.5rem, 100svh - 20.5rem), 36.5rem) }
  .page { padding-top: 0 }
  .page > header { margin-bottom: 0 }
  .easel { padding-bottom: 0.35rem }
  aside { gap: 0.3rem }
  h1 { font-size: 1.05rem }
  h2 { font-size: 1rem; line-height: 1.25 }
  .tally { margin-top: -0.15rem; font-size: 0.8rem; line-height: 1.2 }
  .message { font-size: 0.875rem; line-height: 1.25 }
}
