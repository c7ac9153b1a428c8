header, section { padding: 1.25rem clamp(1rem, 4cqi, 2.5rem) }
header { display: flex; gap: 1rem; align-items: baseline; justify-content: space-between }
h2 { font: 700 1.9rem/1.2 var(--font-heading) }
h3 { font-size: 1.05rem }
section {
  display: grid;
  grid-template-columns: minmax(0, 1fr);
  gap: 1rem;
  border-top: 1px solid var(--border);
}
.notices { display: grid; gap: .5rem; padding: 0 clamp(1rem, 4cqi, 2.5rem) 1.25rem }
.notices:empty { display: none }
