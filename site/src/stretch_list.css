.stretches { display: grid; grid-template-columns: minmax(0, 1fr); gap: 0.4rem }
.stretches > button { justify-self: start }

.stretch, form { border-radius: var(--radius); background: var(--muted) }
.stretch { display: flex; align-items: center; padding: 0.2rem 0.2rem 0.2rem 0.7rem }
.stretch span { flex: 1; min-width: 0; font-size: 0.9rem; overflow-wrap: anywhere }

form { display: grid; grid-template-columns: repeat(auto-fit, minmax(7.5rem, 1fr)); gap: 0.5rem; padding: 0.7rem }
form label { grid-template-columns: minmax(0, 1fr); font-size: 0.85rem }
form select { width: 100% }
form footer { grid-column: 1 / -1; justify-content: end; margin: 0 }
