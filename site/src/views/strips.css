.strips { display: grid; gap: 1rem; overflow-x: auto }
.strip { display: flex; gap: 2px }
.labels, .month {
  display: grid;
  grid-template-rows: repeat(3, 1.6rem);
  gap: 2px;
  align-items: center;
}
.labels { flex: 0 0 7rem; min-width: 0; position: sticky; left: 0; background: var(--background) }
.labels strong { overflow: hidden; text-overflow: ellipsis; white-space: nowrap }
.month { flex: 1 0 5rem; text-align: center }
small { color: var(--muted-foreground) }
.cell {
  border-radius: .25rem;
  background: var(--tone);
  font-size: .8rem;
  line-height: 1.6rem;
  font-variant-numeric: tabular-nums;
}
.differs .cell:last-child { font-weight: 700 }
