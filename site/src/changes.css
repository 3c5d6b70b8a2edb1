form { display: grid; gap: 0.5rem }
label { font-size: 0.85rem; font-weight: 400 }

.sentence {
  display: grid;
  grid-template-columns: minmax(0, 1fr) auto auto;
  align-items: center;
  gap: 0.5rem;
}

.note {
  display: flex;
  align-items: center;
  justify-content: space-between;
  margin: 0;
  padding: 0.25rem 0 0.25rem 0.6rem;
  border-radius: var(--radius);
  background: var(--warning-soft);
  color: var(--warning);
  font: 0.8rem/1.25 var(--font-sans);
  overflow-wrap: anywhere;
}

.note strong { display: block }
.note.permanent { background: var(--destructive-soft); color: var(--destructive) }
