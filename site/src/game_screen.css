header { scroll-margin-top: 6rem }
hgroup, .sign-in { overflow-wrap: anywhere }
.table-top { display: grid; grid-template-columns: minmax(0, 1fr) 18rem; align-items: start; gap: 2rem }
.table-top > .stack { gap: 1.5rem }

@media (max-width: 60rem) {
  .table-top { grid-template-columns: minmax(0, 1fr) }
}
