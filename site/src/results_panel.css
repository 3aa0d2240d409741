article > *, .subject p { margin: 0 }
section > p { margin-bottom: 0.75rem }

.champions { display: grid; grid-template-columns: repeat(auto-fill, minmax(min(100%, 21rem), 1fr)); gap: 1.25rem }
.champions article { display: flex; align-items: center; gap: 1rem; padding: 1rem; box-shadow: 5px 5px 0 var(--marker); overflow-wrap: anywhere }
.champions .mount { flex: none; padding: 0.75rem }
.champions p { margin: 0 }
.champions h2 { margin: 0; font-size: 1.75rem }
.champions .row { align-items: end; margin-top: 0.5rem }

.subject { display: grid; justify-items: start; gap: 0.3rem; padding-block: 0.4rem; white-space: normal }
.subject strong { font: 700 1.1rem var(--font-heading) }
.stage { display: flex; align-items: center; gap: 0.7rem; padding-block: 0.4rem }
.stage .mount { flex: none; padding: 4px }

/* On a phone, a score is one line: the place, the name and the points. */
.unit { display: none }

@media (max-width: 40rem) {
  .scores :global(thead), .scores :global(td:is(:nth-child(3), :nth-child(4))) { display: none }
  .scores :global(table), .scores :global(tbody) { display: block }
  .scores :global(tbody tr) { display: grid; grid-template-columns: 2.5rem minmax(0, 1fr) auto }
  .scores :global(td) { display: block; height: auto; padding: 0.5rem; overflow: hidden; white-space: nowrap; text-overflow: ellipsis }
  .unit { display: inline }
}
