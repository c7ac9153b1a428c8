.year { font-size: 1.1rem }
.chapter {
  display: grid;
  grid-template-columns: 8rem minmax(0, 1fr);
  gap: .5rem 1rem;
  padding-block: 1rem;
}
.chapter + .chapter { border-top: 1px solid var(--border) }
h2 { margin: 0; font: 700 1.15rem/1.35 var(--font-heading) }
ul { display: grid; gap: 1rem; margin: 0; padding: 0 }
.turn { display: grid; grid-template-columns: minmax(0, 2fr) minmax(0, 3fr); gap: .3rem 1rem }
.who, .bands { display: flex; flex-wrap: wrap; gap: .3rem .5rem; align-items: center }
.who a { font-weight: 600 }
.number { margin-left: auto }
.turn small { grid-column: 1 / -1; color: var(--muted-foreground) }

main :global(td.month-cell) { padding: 2px 1px }
.cell {
  display: block;
  padding: .35rem .5rem;
  border-radius: .25rem;
  background: var(--tone);
  font-size: .85rem;
}

@media (width < 56rem) {
  .chapter, .turn { grid-template-columns: minmax(0, 1fr) }
  .number { margin-left: 0 }
}
