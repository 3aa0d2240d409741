.editor { display: grid; gap: 0.75rem }
.row { gap: 0.4rem }
button[aria-pressed=true] { background: var(--foreground); color: var(--background) }
p { margin: 0 }
.pip { width: 0.9rem; height: 0.9rem; border: 2px solid var(--marker); background: var(--marker) }
.pip.spent { border-color: var(--border); background: none }
