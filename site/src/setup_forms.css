form { width: 100%; max-width: 44rem; margin-inline: auto }
textarea { min-height: 7rem }
.columns { --column-width: 15rem; --gap: 1rem }
.setup { width: 46rem }
