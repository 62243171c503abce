.stats { margin-bottom: 1.75rem }
.trays { display: grid; grid-template-columns: minmax(0, 1fr); gap: 1rem }
@media (width >= 52rem) { .trays { grid-template-columns: repeat(3, minmax(0, 1fr)) } }

/* In a single column, a tray with work for the reader goes on top. */
@media (width < 52rem) { .tray:has(:global(.to-do)) { order: -1 } }

.tray { display: grid; gap: .85rem; align-content: start; padding: 1rem; border-radius: 10px; background: var(--muted) }
.tray h2 { display: flex; justify-content: space-between; align-items: center; font-size: 1.15rem }
.tray .badge { font-family: var(--font-sans) }
