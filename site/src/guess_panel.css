.cards { display: grid; grid-template-columns: repeat(auto-fill, minmax(14.5rem, 1fr)); gap: 1rem }
article { display: flex; flex-direction: column; gap: 0.6rem; padding: 0.8rem }
article > * { margin: 0 }
.mine { border-style: dashed; box-shadow: none }
.cards:empty { display: none }
.covered { border-color: var(--border); box-shadow: none }
.covered .mount { height: 4rem }
h2 { margin: 0; font-size: 1rem }
.mount { position: relative; height: 11rem }
.true-size { position: absolute; inset: auto 0.4rem 0.4rem auto }

.labels { margin: 0; display: grid; grid-template-columns: 1fr 1fr; gap: 0.4rem }
.labels button { height: auto; min-height: 2.6rem; padding: 0.2rem 0.3rem; white-space: normal; overflow-wrap: anywhere }
.labels [aria-pressed=true] { background: var(--foreground); color: var(--background) }

.answer { margin: auto; color: var(--muted-foreground); text-align: center; overflow-wrap: anywhere }
.answer strong { display: block; color: var(--primary-text); font: 700 1.4rem var(--font-heading) }
.foot { min-height: 2rem; margin-top: auto }
