.already-here { display: grid; gap: .35rem; margin: 0; padding: .6rem .75rem; border-radius: var(--radius); background: var(--muted) }
.already-here:not(:has(li)) { display: none }
.already-here li { display: flex; align-items: center; justify-content: space-between; gap: .5rem }
