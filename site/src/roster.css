h2 { margin-bottom: 0.5rem }
.name { overflow-wrap: anywhere }
