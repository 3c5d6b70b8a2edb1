.stripboard { gap: 0.3rem }

.stripboard > :global(li), .key span { border: 1px solid light-dark(#0002, #fff2); background: var(--paper) }
.stripboard > :global(li:has(.exterior, .both)), .key .exterior { background: light-dark(#fdf3bd, #3a3416) }
.stripboard > :global(li:has(.night)), .key .night { background: light-dark(#d9e8fa, #1c2d42) }
.stripboard > :global(li:has(.exterior.night, .both.night)), .key .exterior.night { background: light-dark(#d7efd5, #1c3523) }

.strip { display: grid; flex: 1; grid-template-columns: auto minmax(0, 1fr); align-items: center; gap: 0.75rem }
.strip-number { min-width: 2ch; font: 700 1.35rem var(--font-script); text-align: center }
.strip-heading { font: 700 0.95rem/1.4 var(--font-script); overflow-wrap: anywhere }

/* A strip is dimmed by draining its color, since fading it would make the small print hard to read. */
.stripboard > :global(li:has(.strip.dimmed)) { border-style: dashed; background: light-dark(#e9e4da, #191816) }
.dimmed { color: light-dark(#655f56, #a09a90); filter: saturate(0.25) }

.key { display: flex; flex-wrap: wrap; gap: 0.4rem; font-size: 0.75rem }
.key span { padding: 0.1rem 0.5rem; border-radius: 3px }
