.editor { display: grid; gap: 0.75rem }
.row { gap: 0.4rem }
button[aria-pressed=true] { background: var(--foreground); color: var(--background) }
