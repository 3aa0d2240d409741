.row { gap: 0.25rem; margin-bottom: 0.5rem }
.name { overflow-wrap: anywhere }
.list li { align-items: center; gap: 0.75rem }
p { margin-top: 0.75rem }
