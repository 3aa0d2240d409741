h2 { margin-bottom: 0.75rem }
h3 { margin: 0; overflow-wrap: anywhere }
h3 small { color: var(--muted-foreground); font-weight: 400 }
.fates { display: grid; grid-template-columns: repeat(auto-fill, minmax(15.5rem, 1fr)); gap: 1rem }
article { display: flex; align-items: start; gap: 0.75rem }
article > * { margin: 0 }
article .stack { --gap: 0.3rem; min-width: 0; justify-items: start; align-items: start }
.mount { flex: none; width: 5.6rem; height: 5.6rem }
.out .mount { --ink: #8d8782 }

@media (prefers-reduced-motion: no-preference) {
  .shrunk :global(svg) { animation: shrink 1s 0.3s steps(4) backwards }
}

@keyframes shrink {
  from { scale: 1.33 }
}

.tally { font-size: 0.875rem; line-height: 1.35; white-space: normal; overflow-wrap: anywhere }
.tally p { margin: 0 }
.mistake { color: var(--primary-text) }
