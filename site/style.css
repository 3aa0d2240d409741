@import "stet/look";

/* The game is ink on paper, with one bright color for whatever needs a player's attention. */
@palette { color: #d9381e; gray: warm; buttons: ink }

:root {
  --radius: 3px;
  --font-size: 1rem;
  --font-heading: ui-monospace, "Cascadia Mono", Menlo, "DejaVu Sans Mono", monospace;

  /* An icon is black on white in dark mode too, so that everyone judges the same picture. */
  --ink: #171412;
  --paper: #fff;
  --marker: #f0502f;
}

h1, h2, .brand { font-family: var(--font-heading); font-weight: 700; letter-spacing: -0.04em }
.shell > main.flow { max-width: 72rem }
.card { border: 2px solid var(--foreground); box-shadow: 4px 4px 0 var(--border) }
.list small { white-space: normal }
.eyebrow { color: var(--primary-text); font: 700 0.8rem var(--font-heading); letter-spacing: 0.08em; text-transform: uppercase }
.hero { display: grid; grid-template-columns: repeat(auto-fit, minmax(min(100%, 22rem), 1fr)); align-items: center; gap: 2.5rem; padding-block: 1.5rem }
.mount { display: grid; place-items: center; border: 1px solid var(--border); background: var(--paper) }

.welcome { min-height: 85dvh; align-content: center }
.sign-in { width: 100%; max-width: 24rem; margin-inline: auto }
.signed-out { visibility: hidden }
.sign-in-again { width: 26rem; border: 0; background: none; box-shadow: none }
.sign-in-again[open] { display: grid; gap: 1rem }
.sign-in-again > .row { order: -1 }
.sign-in-again::backdrop { background: var(--background) }
fieldset[name=code] { display: contents }
