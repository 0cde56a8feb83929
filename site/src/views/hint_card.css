/* Its layouts on a phone are in style.css, with the rest of those for small windows. */
.hint {
  --reasoning-height: 10.5rem;
  display: grid;
  gap: 0.75rem;
  padding: 0.75rem 1rem 1rem;
  border: 1px solid var(--border);
  border-radius: 12px;
  background: var(--panel);
}

header, .spotlight div, .ledger div { display: flex; align-items: center; justify-content: space-between }
h3 { margin: 0; font-size: 1.05rem }

.detour { padding-left: 0.6rem; border-left: 4px solid var(--pencil); font-size: 0.85rem; line-height: 1.3 }

/* The pages are all one height, so that the button that turns them stays under the pointer. */
.reasoning { display: grid; align-content: space-between; gap: 0.5rem; min-height: var(--reasoning-height) }
.argument { font-size: 1rem; line-height: 1.35 }

/* When the page scrolls to that button, some of the card above it comes too. These are how far up
   each part reaches. The first adds a gap and the two lines that a narrow card may need, the second
   a detour's note, and the third the header with its gaps and the card's padding. */
.primary {
  --up-to-reasoning: calc(var(--reasoning-height) + 3.5rem);
  --up-to-detour: calc(var(--up-to-reasoning) + 2.5rem);
  --up-to-title: calc(var(--up-to-detour) + 5.5rem);
  scroll-margin-top: var(--up-to-reasoning);
}

@media (orientation: landscape) {
  .detour ~ .tools .primary { scroll-margin-top: var(--up-to-detour) }
}

.spotlight { padding: 0.5rem 0.6rem 0.2rem; border-radius: 8px; background: var(--destructive-soft) }
.spotlight p { min-height: 2lh }

.ledger { display: grid; gap: 0.15rem; margin: 0; font-variant-numeric: tabular-nums }
.ledger dt, .ledger dd { margin: 0; color: inherit; font: inherit }
.ledger .current { color: var(--destructive) }
.ledger div:last-child { padding-top: 0.2rem; border-top: 1px solid var(--input); font-weight: 700 }

.footing { font-size: 0.85rem }
