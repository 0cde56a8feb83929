.hint {
  display: grid;
  gap: 0.75rem;
  padding: 0.75rem 1rem 1rem;
  border: 1px solid var(--border);
  border-radius: 12px;
  background: var(--panel);
}

header, .spotlight div, .ledger div { display: flex; align-items: center; justify-content: space-between }
h3 { margin: 0; font-size: 1.05rem }

.detour { padding-left: 0.6rem; border-left: 4px solid var(--pencil); font-size: 0.85rem; line-height: 1.3 }

/* The pages are all one height, so that the button that turns them stays under the pointer. */
.reasoning { display: grid; align-content: space-between; gap: 0.5rem; min-height: 10.5rem }
.argument { font-size: 1rem; line-height: 1.35 }

/* When the page scrolls to that button, the reasoning above it comes too. */
.primary { scroll-margin-top: 14rem }

/* Beside the map the card may be narrow, and then a detour's note needs more room than that. */
@media (orientation: landscape) {
  .detour ~ .tools .primary { scroll-margin-top: 16.5rem }
}

/* Under the map, all that there's room for comes too, so that the title and its button show. */
@media (max-width: 52rem) and (orientation: portrait) and (min-height: 34rem) {
  .primary { scroll-margin-block: min(22rem, 100svh - var(--map-size) - 4.5rem) 0.5rem }
}

.spotlight { padding: 0.5rem 0.6rem 0.2rem; border-radius: 8px; background: var(--destructive-soft) }
.spotlight p { min-height: 2lh }

.ledger { display: grid; gap: 0.15rem; margin: 0; font-variant-numeric: tabular-nums }
.ledger dt, .ledger dd { margin: 0; color: inherit; font: inherit }
.ledger .current { color: var(--destructive) }
.ledger div:last-child { padding-top: 0.2rem; border-top: 1px solid var(--input); font-weight: 700 }

.footing { font-size: 0.85rem }

/* On a short phone the card closes up, so that its title and its buttons both fit under the map. */
@media (max-width: 52rem) and (orientation: portrait) and (34rem <= height < 48rem) {
  .hint { gap: 0.4rem; padding: 0.15rem 0.75rem 0.75rem }
  h3 { font-size: 1rem }
  .detour { font-size: 0.8rem; line-height: 1.25 }
  .reasoning { gap: 0.3rem; min-height: 9.25rem }
  .argument, .spotlight p { font-size: 0.875rem; line-height: 1.25 }
  .spotlight { padding-block: 0.35rem 0 }
  .ledger { margin-top: 0.35rem }
}
