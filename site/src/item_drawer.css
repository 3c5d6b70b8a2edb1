.drawer { width: min(31rem, 100vw); max-width: none }
.parts { display: grid; grid-template-columns: minmax(0, 1fr); gap: 1.25rem }

header { display: flex; align-items: center; justify-content: space-between }
h2 { margin: 0; font-size: 1.3rem }
section { display: grid; grid-template-columns: minmax(0, 1fr); gap: 0.5rem }

.identity { display: grid; grid-template-columns: minmax(0, 1fr) 8rem; gap: 0.75rem }
.delete { justify-self: start }

.journey { margin: 0; padding: 0; list-style: none }

.journey li {
  display: flex;
  flex-wrap: wrap;
  align-items: center;
  justify-content: space-between;
  gap: 0.25rem 0.75rem;
  margin: 0;
  padding-block: 0.4rem;
  border-bottom: 1px solid var(--border);
}

.journey label { display: flex; align-items: center; gap: 0.6rem; font: 0.85rem/1.4rem var(--font-script) }
.journey label:not(:has(:checked)) { color: var(--muted-foreground) }
.journey .holding { margin-inline-end: auto; color: var(--muted-foreground); overflow-wrap: anywhere }
