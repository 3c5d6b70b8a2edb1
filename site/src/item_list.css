aside { display: grid; align-content: start; gap: 0.9rem; padding: 3px }

.help { display: flex; gap: 0.6rem; color: var(--muted-foreground) }
.help strong { color: var(--foreground) }
.help :global(svg) { flex: none; margin-top: 0.15rem }

.speakers {
  display: grid;
  gap: 0.5rem;
  padding: 0.75rem;
  border: 1px dashed var(--ink);
  border-radius: var(--radius);
  background: var(--paper);
}

.speakers button { background: var(--highlight) }

h2 { margin-bottom: 0.2rem; padding-inline: 0.4rem }

.item-row {
  display: flex;
  align-items: center;
  gap: 0.5rem;
  width: 100%;
  padding: 0.25rem 0.4rem;
  border-radius: var(--radius);
  text-align: start;
}

.item-row:hover { background: var(--paper) }
.item-row small { margin-inline-start: auto; white-space: nowrap }

form { display: grid; grid-template-columns: minmax(0, 1fr) auto auto; gap: 0.3rem }
form small { grid-column: 1 / -1 }

@media (width < 62rem) {
  .beside { display: none }
}

@media screen and (width >= 62rem) {
  aside {
    position: sticky;
    top: calc(var(--bar-height) + 1rem);
    max-height: calc(100dvh - var(--bar-height) - 2rem);
    overflow-y: auto;
  }
}
