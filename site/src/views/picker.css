.picker { width: min(49rem, 100vw - 1rem); max-width: none; background: var(--paper) }

header { display: flex; align-items: center; justify-content: space-between; margin-bottom: 0.75rem }
h3 { margin: 1.25rem 0 0.5rem; font-size: 1rem }

ol, .fresh { display: grid; gap: 0.5rem; margin: 0; padding: 0; list-style: none }
ol { grid-template-columns: repeat(auto-fill, minmax(13rem, 1fr)) }
.fresh { grid-template-columns: repeat(auto-fill, minmax(9.5rem, 1fr)) }
li { margin: 0 }

.tile {
  display: flex;
  align-items: center;
  justify-content: start;
  gap: 0.7rem;
  width: 100%;
  height: 100%;
  padding: 0.5rem 0.6rem;
  border: 1px solid var(--border);
  border-radius: 10px;
  background: var(--panel);
  font-weight: 600;
  text-align: start;
}

.tile:hover, .tile[aria-current] { border-color: var(--primary) }
small { display: block; color: var(--muted-foreground); font-weight: 400 }
.solved { display: flex; align-items: center; gap: 0.2rem; color: var(--success); font-weight: 600 }

svg { flex: none; width: 3.2rem; height: 3.2rem; border-radius: 5px; background: #e8d3ab }
rect { fill: #5a6c7c }
circle { fill: #b9553a }
