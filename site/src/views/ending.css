.ending {
  display: grid;
  gap: 0.9rem;
  padding: 1rem;
  border: 1px solid var(--border);
  border-radius: 12px;
  background: var(--panel);
}

h3 { margin: 0; font-size: 1.15rem }
ol { display: grid; gap: 0.35rem; margin: 0; padding: 0; list-style: none }
li { display: flex; align-items: center; gap: 0.6rem; margin: 0; font-size: 1rem; opacity: 0.45; transition: opacity 0.4s }
li.down { opacity: 1 }
b { width: 1.7rem; border-radius: 5px; color: white; line-height: 1.7rem; text-align: center }
small { margin-left: auto; color: var(--muted-foreground) }
.tools button { flex: 1 }
