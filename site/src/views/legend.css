.legend { display: grid; grid-template-columns: repeat(3, minmax(0, 1fr)); gap: 0.5rem; margin: 0; padding: 0; list-style: none }
li { display: grid; grid-template-columns: auto 1fr; place-content: start; align-items: center; gap: 0 0.35rem; margin: 0 }
svg { width: 1rem; height: 1rem }
polyline { fill: none; stroke: currentColor; stroke-width: 0.32; stroke-linecap: round; stroke-linejoin: round }
small { grid-column: span 2; color: var(--muted-foreground); line-height: 1.25 }
