.easel { display: grid; grid-template: auto 1fr / minmax(0, 30rem) minmax(15rem, 1fr); align-items: start; gap: 1rem 2rem }
.paper { grid-area: 1 / 1 / 3 }
.word { color: var(--primary-text); font: 700 2rem / 1.15 var(--font-heading); letter-spacing: -0.04em; overflow-wrap: anywhere }
h3 { margin: 0 0 0.5rem }
p { margin: 0 }
.mount { padding: 4px }

@media (max-width: 44rem) {
  .easel { grid-template: none / minmax(0, 1fr) }
  .paper { grid-area: auto }
}
