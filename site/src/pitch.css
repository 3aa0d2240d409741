.pitch { display: grid; gap: 1.25rem }
h1 { margin: 0; font-size: clamp(1.9rem, 4.5vw, 3rem); line-height: 1.05 }
em { display: block; color: var(--primary-text); font-style: normal }
ol { margin: 0; padding-inline-start: 2rem; color: var(--muted-foreground); font-size: 1.1rem; line-height: 1.7 }
li::marker { color: var(--primary-text); font: 700 1rem var(--font-heading) }
strong { color: var(--foreground) }
