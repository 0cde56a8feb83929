@import "stet/look";

@palette { color: #a8452b; gray: warm }

:root {
  --font-heading: "Iowan Old Style", "Palatino Linotype", Palatino, Georgia, "Liberation Serif", serif;
  --paper: light-dark(#f7f0e3, #201b18);
  --pencil: #f2c230;
  --panel: light-dark(#fffaf0, #2b2521);
}

html, body { background: var(--paper) }

/* The map is as large as it can be without making the window scroll. */
html { --map-size: clamp(16rem, min(100dvh - 7rem, 100vw - 27rem), 56rem) }

.page { width: fit-content; margin-inline: auto; padding: 1rem }

.page > header {
  display: flex;
  align-items: center;
  gap: 0.25rem;
  margin-bottom: 1rem;
}

h1 { flex: 1; margin: 0; font-size: 2rem; line-height: 1.1 }
h2 { margin: 0; font-family: var(--font-heading); font-size: 1.5rem }

main {
  display: grid;
  grid-template-columns: var(--map-size) 22rem;
  gap: 1.75rem;
  align-items: start;
}

/* The map stays in the window while the page scrolls to a hint's button, or to the finale's. */
.easel { position: sticky; top: 0.5rem; z-index: 1 }

aside { display: grid; grid-template-columns: minmax(0, 1fr); gap: 1rem; container-type: inline-size }

aside p { margin: 0 }

.tally {
  display: flex;
  justify-content: space-between;
  margin-top: -0.5rem;
  color: var(--muted-foreground);
  font-size: 0.85rem;
}

/* It has room for its longest sentence, so that the buttons below it stay put. */
.message { min-height: 2lh; font-size: 1rem; line-height: 1.35 }

.tools { display: flex; gap: 0.5rem }
.tools .primary { flex: 1 }
.tools .pencil[aria-pressed="true"] { border-color: #39414d; background: var(--pencil); color: #33261f }

/* Undo, Redo, Start over, Pencil and Hint share one row, even at a touch screen's size. */
.play-buttons { gap: 0.375rem }
.play-buttons button:not(.icon) { flex: 1 1 auto; gap: 0.3rem; padding-inline: 0.3rem; font-size: 0.875rem }

@container (width < 21rem) {
  .play-buttons button:not(.icon) svg { display: none }
}

.stage:has(:focus-visible) { outline: 3px solid var(--ring); outline-offset: 2px }

.stage {
  position: relative;
  overflow: hidden;
  border-radius: 14px;
  background:
    radial-gradient(24% 5% at 22% 16%, rgb(255 255 255 / 0.55), transparent),
    radial-gradient(18% 4% at 32% 13%, rgb(255 255 255 / 0.45), transparent),
    radial-gradient(26% 4.5% at 80% 27%, rgb(255 255 255 / 0.5), transparent),
    linear-gradient(#7fa8c6, #e9dcc3 62%, #eecfa4);
  box-shadow: 0 10px 30px -12px rgb(51 38 31 / 0.55);
}

.stage.pencilling { box-shadow: 0 0 0 4px var(--pencil) }

/* It lies on the grass below the last row. */
.pencil-tag {
  position: absolute;
  inset: auto 0 0;
  display: flex;
  align-items: center;
  gap: 0.3em;
  width: fit-content;
  margin: 0 auto;
  padding-inline: 0.9em;
  border-radius: 0.6em 0.6em 0 0;
  background: var(--pencil);
  color: #33261f;
  font-size: clamp(0.65rem, 2.2vmin, 1rem);
  font-weight: 700;
  line-height: 1.35;
  pointer-events: none;
}

.pencil-tag svg { width: 1em; height: 1em }

.curtain {
  position: absolute;
  inset: 0;
  display: grid;
  place-items: center;
  margin: 0;
  background: #5f7847;
  color: white;
  font: 1.5rem var(--font-heading);
}

canvas { display: block; width: 100%; aspect-ratio: 1; cursor: crosshair; touch-action: none; user-select: none; outline: none }

canvas.model { cursor: grab; touch-action: pan-y }

/* All the layouts for small windows are here, and each builds on those before it. A view's own
   sheet comes after this one, so a rule for the rack or a hint begins with `aside` to outrank it. */

/* 1. A narrow window has less room round everything. */
@media (max-width: 52rem) {
  html { --map-size: clamp(16rem, min(100svh - 4rem, 100vw - 19.5rem), 30rem) }
  .page { padding: 0.5rem 0.75rem }
  .page > header { margin-bottom: 0.6rem }
  h1 { font-size: 1.25rem }
  h2 { font-size: 1.15rem }
  main { grid-template-columns: var(--map-size) minmax(0, 22rem); gap: 0.6rem }
  aside { gap: 0.6rem }
  .tally { margin-top: -0.3rem }

  aside .rack { --storey: calc(3.4rem / var(--tallest)); padding-top: 0.5rem }
  aside .rack .shaft { width: 1rem }
}

/* 2. With no room beside it, the map goes above the rest, and is as wide as the page. */
@media (max-width: 52rem) and (orientation: portrait), (width < 35rem) {
  .page { width: auto; max-width: 38rem }
  main { display: block }
  .easel { position: static; padding-bottom: 0.6rem }
}

/* 3. On an upright phone it stays there, and leaves room for a hint to scroll beneath it. */
@media (max-width: 52rem) and (orientation: portrait) and (min-height: 34rem) {
  html {
    --map-size: min(100vw - 1.5rem, 36.5rem, 100svh - 18rem);
    /* This is the map with its padding, of which a short phone has a little less. */
    --easel-height: calc(0.25rem + var(--map-size) + 0.6rem);
    scroll-padding-top: var(--easel-height);
  }

  .easel { position: sticky; top: 0; padding-top: 0.25rem; background: var(--paper) }
  .stage { max-width: var(--map-size); margin-inline: auto }

  /* A hint's main button brings the card up to its title, or as much as fits under the map. */
  aside .hint .primary {
    --touch-button-height: 2.75rem;
    --clear-of-map: 0.4rem;
    --clear-of-edge: 0.5rem;
    --room: calc(100svh - var(--easel-height) - var(--clear-of-map) - var(--touch-button-height) - var(--clear-of-edge));
    scroll-margin-block: min(var(--up-to-title), var(--room)) var(--clear-of-edge);
  }
}

/* 4. On a short phone everything closes up. The map then shows together with the rack and the
   buttons, or with a hint's title and its buttons. */
@media (max-width: 52rem) and (orientation: portrait) and (34rem <= height < 48rem) {
  html { --map-size: clamp(16rem, min(100vw - 1.5rem, 100svh - 20.5rem), 36.5rem) }
  .page { padding-top: 0 }
  .page > header { margin-bottom: 0 }
  .easel { padding-bottom: 0.35rem }
  aside { gap: 0.3rem }
  h1 { font-size: 1.05rem }
  h2 { font-size: 1rem; line-height: 1.25 }
  .tally { margin-top: -0.15rem; font-size: 0.8rem; line-height: 1.2 }
  .message { font-size: 0.875rem; line-height: 1.25 }

  aside .rack { --storey: calc(1.7rem / var(--tallest)); padding-top: 0.2rem; background-size: 100% 1.1rem, auto }
  aside .rack button { grid-template-rows: calc(var(--tallest) * var(--storey)) 1.35rem 1.1rem }
  aside .rack b { line-height: 1.35rem }
  aside .rack small { line-height: 1 }

  aside .hint { gap: 0.4rem; padding: 0.15rem 0.75rem 0.75rem }
  aside .hint h3 { font-size: 1rem }
  aside .detour { font-size: 0.8rem; line-height: 1.25 }
  aside .reasoning { gap: 0.3rem; min-height: 9.25rem }
  aside .argument, aside .spotlight p { font-size: 0.875rem; line-height: 1.25 }
  aside .spotlight { padding-block: 0.35rem 0 }
  aside .ledger { margin-top: 0.35rem }
}
