.top-bar {
  position: sticky;
  top: 0;
  z-index: 5;
  display: grid;
  grid-template-columns: minmax(0, 1fr) auto 1fr;
  align-items: center;
  gap: 0 1rem;
  min-height: var(--bar-height);
  padding: 0.5rem 1.5rem 0;
  /* The stripes along the top are a clapperboard's. */
  background:
    repeating-linear-gradient(120deg, #f4efe4 0 1.5rem, transparent 1.55rem 3rem) top / 100% 0.5rem no-repeat,
    #1d1b19;
  color: #f4efe4;
}

hgroup {
  display: grid;
  grid-template-columns: auto minmax(0, 1fr);
  align-items: center;
  gap: 0 0.7rem;
}

hgroup :global(svg) { grid-row: span 2; width: 1.7rem; height: 1.7rem; color: var(--slate-yellow) }
hgroup p { margin: 0; font-size: 0.7rem; letter-spacing: 0.08em; text-transform: uppercase; white-space: nowrap }

h1 {
  overflow: hidden;
  font: 700 1.05rem/1.2 var(--font-script);
  text-overflow: ellipsis;
  white-space: nowrap;
}

.screens { align-self: stretch; gap: 1.5rem; margin: 0; border: 0; box-shadow: none }
.screens :global([role=tab]) { height: auto; min-height: 2.75rem; font-size: 0.95rem }
.screen { margin: 0; padding: 0 }

.tools { display: flex; justify-content: end; gap: 0.25rem }

main { max-width: 80rem; margin-inline: auto; padding: 1.5rem 1.5rem 4rem }

@media (width < 56rem) {
  .top-bar { grid-template-columns: minmax(0, 1fr) auto; padding: 1rem 0.75rem 0 }
  .screens { grid-area: 2 / 1 / auto / -1; justify-content: space-between; gap: 0 }
  main { padding: 1rem 0.75rem 3rem }
}

@media print {
  .top-bar { display: none }
  main { padding: 0 }
}
