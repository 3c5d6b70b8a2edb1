.filming { display: grid; grid-template-columns: minmax(0, 1fr) 26rem; align-items: start; gap: 2rem }

/* The count is beside the title, so that the strips don't move under the pointer when it appears. */
.title { display: flex; align-items: baseline; gap: 0.75rem }
.progress { font-size: 0.9rem; font-weight: 600; white-space: nowrap }

.filmed-box { display: flex; flex: none; align-items: center; gap: 0.4rem; padding: 0.4rem; font-size: 0.85rem; cursor: pointer; user-select: none }

.watched { display: flex; flex-wrap: wrap; gap: 0.2rem 1.1rem; margin-top: 0.15rem; font-size: 0.8rem }
.watched > span { display: inline-flex; flex-wrap: wrap; align-items: center; gap: 0.3rem }

@media (width < 62rem) {
  .filming { grid-template-columns: minmax(0, 1fr) }
}

@media (width < 40rem) {
  .filmed-box { flex-direction: column; gap: 0.1rem; padding-inline: 0; font-size: 0.75rem }
}
