.spare-card {
  padding: 0.8rem 1rem;
  border: 1px solid var(--border);
  border-radius: var(--radius);
  background: var(--paper);
  break-inside: avoid;
}

h3 { margin: 0; font-size: 1rem }

.rails { display: grid; gap: 0.25rem; margin-block: 0.6rem; overflow-x: auto }
.rail { display: flex; align-items: center }
.copy { flex: none; width: 3.75rem; color: var(--muted-foreground); font-size: 0.78rem }

.slot {
  display: flex;
  flex: 1 0 2.4rem;
  justify-content: center;
  width: 2.4rem;
  height: 1.4rem;
  background: linear-gradient(var(--border) 0 0) center / 100% 2px no-repeat;
}

.stop { display: flex; overflow: hidden; border-radius: 0.7rem }
.stop > * { background: var(--wear); color: var(--wear-ink) }
.stop b { min-width: 1.4rem; padding-inline: 0.2rem; font: 700 0.8rem/1.4rem var(--font-script); text-align: center }
.stop i { width: 0.7rem }

.reasons { margin: 0; padding: 0; color: var(--muted-foreground); font-size: 0.82rem; list-style: none }
.reasons li { margin: 0.15rem 0 0 }
.reasons b { color: var(--foreground) }
