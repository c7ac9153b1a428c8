.affected {
  padding: .75rem;
  border-radius: var(--radius);
  background: var(--muted);
  overflow-wrap: anywhere;
}
p, ul { margin: 0; padding: 0 }
li {
  display: grid;
  grid-template-columns: minmax(0, 1fr) minmax(0, 2fr);
  gap: .75rem;
  align-items: baseline;
  margin-top: .5rem;
}
li > div { display: grid; gap: .25rem }
