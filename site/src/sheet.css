.running-head { display: flex; flex-wrap: wrap; justify-content: space-between; gap: 0 1rem; overflow-wrap: anywhere }

header { display: flex; align-items: center; gap: 1rem; margin-block: 0.75rem 1rem; overflow-wrap: anywhere }
h3 { margin: 0; font: 700 1.25rem/1.3 var(--font-script) }

.slate {
  display: grid;
  flex: none;
  min-width: 4rem;
  padding: 0.85rem 0.5rem 0.3rem;
  border: 1px solid var(--foreground);
  border-radius: 4px;
  background:
    repeating-linear-gradient(120deg, #fff 0 0.5rem, transparent 0.55rem 1rem) top / 100% 0.5rem no-repeat,
    #1d1b19;
  color: #fff;
  font: 700 1.9rem/1.1 var(--font-script);
  text-align: center;
}

.slate small { color: inherit; font: 0.62rem var(--font-sans); letter-spacing: 0.1em; text-transform: uppercase }

.opening {
  display: -webkit-box;
  overflow: hidden;
  color: var(--muted-foreground);
  -webkit-box-orient: vertical;
  -webkit-line-clamp: 2;
}

.boxes {
  display: grid;
  grid-template-columns: repeat(2, minmax(0, 1fr));
  border: solid var(--input);
  border-width: 1px 0 0 1px;
}

.boxes section { padding-bottom: 0.75rem; border: solid var(--input); border-width: 0 1px 1px 0 }
.boxes h4 { padding: 0.3rem 0.8rem; background: color-mix(in srgb, var(--highlight) 45%, transparent) }
.boxes ul { margin: 0; padding: 0; list-style: none }
.boxes .muted { margin: 0.6rem 0.8rem 0 }

.need { margin: 0.6rem 0.8rem 0; break-inside: avoid; overflow-wrap: anywhere }
.need p { display: flex; flex-wrap: wrap; align-items: center; gap: 0.2rem 0.5rem }
.need .original { border-color: var(--input); background: none; color: inherit; font-weight: 400 }
.need small { display: block; margin-top: 0.15rem; color: var(--muted-foreground) }

@media screen {
  .paper {
    padding: clamp(1rem, 4vw, 2rem);
    border: 1px solid var(--border);
    border-radius: 3px;
    background: var(--paper);
    box-shadow: var(--paper-shadow);
  }

  .room-for-notes { display: none }
}

@media screen and (width < 40rem) {
  .boxes { grid-template-columns: minmax(0, 1fr) }
}

@media print {
  .paper + .paper { break-before: page }
  .boxes section { min-height: 6cm }
  .room-for-notes { margin-top: 1rem }
  .need { position: relative; padding-inline-start: 1.4rem }

  /* A box to tick with a pencil. */
  .need::before {
    position: absolute;
    inset: 0.25rem auto auto 0;
    width: 0.8rem;
    height: 0.8rem;
    border: 1px solid var(--input);
    content: "";
  }
}
