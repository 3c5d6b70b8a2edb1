.item-name { font-weight: 600; overflow-wrap: anywhere }

.item-name::before {
  display: inline-block;
  width: 0.7em;
  height: 0.7em;
  margin-inline-end: 0.5em;
  border: 1.5px solid var(--ink);
  border-radius: 50%;
  background: var(--highlight);
  content: "";
}

.conditions { display: inline-flex; flex-wrap: wrap; align-items: center; gap: 0.25rem; font-size: 0.8rem }
.condition { padding: 0.05rem 0.45rem; border-radius: 4px; background: var(--wear); color: var(--wear-ink) }
