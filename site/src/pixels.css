.pixels { display: block; flex: none; background: var(--paper); fill: var(--ink); shape-rendering: crispEdges }

.strip { display: flex; flex-wrap: wrap; align-items: end; gap: 0.6rem }
.strip .pixels { box-sizing: content-box; padding: 4px; border: 1px solid var(--border) }
figure { margin: 0 }
figcaption { margin-top: 0.25rem; color: var(--muted-foreground); font: 0.75rem var(--font-heading); text-align: center }
