.paste { width: 46rem; max-width: calc(100vw - 1.5rem) }
form { max-width: none }

textarea {
  width: 100%;
  height: min(26rem, 48vh);
  max-height: none;
  background: var(--paper);
  font: 0.95rem/1.4 var(--font-script);
  field-sizing: fixed;
}

.choose { margin-inline-end: auto }
