.chart {
  min-width: 0;
  padding: 1rem;
  border: 1px solid var(--border);
  border-radius: var(--radius);
  background: var(--background);
}

.chart :global(td.scene-cell) { padding: 0.55rem 1px 0.35rem }

.band { position: relative; display: flex; min-width: 5rem; min-height: 2.1rem; font-size: 0.75rem; line-height: 1.1 }

.band > span {
  display: flex;
  flex: 1;
  align-items: center;
  padding: 0.15rem 0.4rem;
  background: var(--wear);
  color: var(--wear-ink);
  white-space: normal;
}

.band :global(.spare-tag) { position: absolute; inset: -0.45rem 0.2rem auto auto; font-size: 0.65rem }
