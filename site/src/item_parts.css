.item-name { font-weight: 600; overflow-wrap: anywhere }

.item-name::before {
  display: inline-block;
  width: 0.7em;
  height: 0.7em;
  margin-inline-end: 0.5em;
  border: 1.5px solid var(--ink);
  border-radius: 50%;
  background: var(--highlight);
  content: "";
}
