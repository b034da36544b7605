.popup { width: min(60rem, 100vw - 1.5rem); max-width: none; border-color: var(--bench-edge); background: var(--bench) }

header { display: flex; align-items: start; justify-content: space-between; gap: 1rem; margin-bottom: 1rem }

h2 { color: var(--gold); font-size: 1.7rem }
