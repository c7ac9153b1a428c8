.sets, ul, .set { display: grid; grid-template-columns: minmax(0, 1fr); gap: .75rem }
ul { margin: 0; padding: 0 }
.set {
  padding: .75rem;
  border: 1px solid var(--border);
  border-radius: var(--radius);
  background: var(--card);
}
header { display: flex; flex-wrap: wrap; gap: .25rem .5rem; align-items: center }
header button { margin-left: auto }
h3 { margin: 0; font-size: 1rem }
.limits { margin: 0; color: var(--muted-foreground); overflow-wrap: anywhere }
