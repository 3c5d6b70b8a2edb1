.story { width: 40rem; max-width: calc(100vw - 1.5rem) }
