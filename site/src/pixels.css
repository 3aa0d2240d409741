.pixels { display: block; flex: none; background: var(--paper); fill: var(--ink); shape-rendering: crispEdges }
.cover { display: grid; place-items: center; place-self: stretch; background: var(--muted); color: var(--muted-foreground); font-size: 1.5rem }

.strip { display: flex; flex-wrap: wrap; align-items: end; gap: 0.6rem }
.strip .pixels { box-sizing: content-box; padding: 4px; border: 1px solid var(--border) }
figure { margin: 0 }
figcaption { margin-top: 0.25rem; color: var(--muted-foreground); font: 0.75rem var(--font-heading); text-align: center }
