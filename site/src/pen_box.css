#pens { width: min(23rem, 100vw - 1.5rem); padding: 0.4rem; border: 1px solid var(--input); outline: none }

header { display: flex; align-items: center; gap: 0.25rem; padding: 0.25rem 0.25rem 0.5rem }
header button { max-width: 6.5rem; overflow: hidden; color: var(--muted-foreground); font-weight: 400 }
header .close { margin-inline-start: auto }

header strong {
  overflow: hidden;
  padding-inline: 0.4rem;
  font-family: var(--font-script);
  font-size: 1.05rem;
  text-overflow: ellipsis;
  white-space: nowrap;
}

section { display: grid; gap: 0.5rem; padding: 0.7rem 0.65rem; border-top: 1px solid var(--border) }
label { font-size: 0.85rem; font-weight: 400 }

.pens { display: flex; gap: 0.4rem }
.pens button { flex: auto; border-color: transparent; background: var(--highlight) }
.pens button:hover { border-color: var(--ink) }
