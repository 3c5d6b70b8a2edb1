.marking { display: grid; grid-template-columns: minmax(0, 1fr) 18.5rem; align-items: start; gap: 1.5rem }

.script {
  padding: 2.5rem 1.25rem 4rem 0;
  border: 1px solid var(--border);
  border-radius: 3px;
  background: var(--paper);
  box-shadow: var(--paper-shadow);
  font: 1rem/1.5 var(--font-script);
}

.front { margin: 0 0 2rem; padding-inline-start: 4.25rem; color: var(--muted-foreground); overflow-wrap: anywhere }
.front small { font-family: var(--font-sans) }

.scene {
  position: relative;
  padding-inline-start: 4.25rem;
  scroll-margin-top: 6rem;
}

.scene + .scene { margin-top: 2.5rem }

.scene-number {
  position: absolute;
  inset-inline-start: 0;
  width: 3rem;
  color: var(--muted-foreground);
  font-weight: 700;
  text-align: end;
}

.line {
  display: grid;
  grid-template-columns: minmax(0, 1fr) 12.5rem;
  column-gap: 1.25rem;
}

.line p { margin: 0; overflow-wrap: anywhere; -webkit-user-select: none; user-select: none }
.line p { scroll-margin-block: 7rem 2rem }
.action, .cue, .transition { margin-top: 1em }
.heading p { font-weight: 700 }
.cue p { padding-inline-start: 36% }
.aside p { padding-inline: 27% 20% }
.speech p { padding-inline: 17% 20% }
.transition p { text-align: end }

mark {
  margin-inline: -0.15em;
  padding: 2px 0.15em;
  border-radius: 0.35em 0.15em 0.4em 0.2em;
  background: var(--highlight);
  box-decoration-break: clone;
  color: inherit;
}

mark.left-out { background: none; box-shadow: inset 0 0 0 1.5px var(--highlight) }

/* Each word reaches halfway across the spaces beside it, so a stroke can begin anywhere. */
.word { margin-inline: -0.5ch; padding: 2px 0.5ch; cursor: pointer }
.word:hover { background: color-mix(in srgb, var(--slate-yellow) 35%, transparent) }
.word.picked { background: var(--slate-yellow); color: #1d1b19 }

.hint { text-decoration: underline dotted var(--destructive) 2px; text-underline-offset: 0.25em }
.marked { color: var(--destructive); font-weight: 700; text-decoration: underline 2px; text-underline-offset: 0.25em }

.notes { display: grid; align-content: start; gap: 0.25rem; margin: 0; padding: 0; list-style: none }

@media (width >= 62rem) {
  .above { display: none }
}

@media (width < 62rem) {
  .marking { grid-template-columns: minmax(0, 1fr); gap: 1rem }
}

@media (width < 46rem) {
  .script { padding-block: 1.5rem; font-size: 0.9rem }
  .scene, .front { padding-inline-start: 2.5rem }
  .scene-number { width: 1.9rem }
  .line { display: block }
  .notes { margin-top: 0.4rem }
  .speech p, .aside p { padding-inline-end: 0 }
}
