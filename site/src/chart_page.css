.chart {
  min-width: 0;
  padding: 1rem;
  border: 1px solid var(--border);
  border-radius: var(--radius);
  background: var(--background);
}

.chart :global(td.scene-cell) { padding: 0.6rem 1px }

.chart button { width: max-content; max-width: min(14rem, 30vw) }

.bar { height: 0.7rem; border-radius: 2px; background: var(--highlight) }

.band { position: relative; display: flex; min-width: 4.5rem; min-height: 1.8rem; font-size: 0.75rem; line-height: 1.1 }

.band > span {
  display: flex;
  flex: auto;
  align-items: center;
  padding: 0.15rem 0.4rem;
  background: var(--wear);
  color: var(--wear-ink);
}

.band :global(.spare-tag) { position: absolute; inset: -0.6rem auto auto 0.2rem; font-size: 0.65rem }
