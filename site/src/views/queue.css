ul { list-style: none; margin: 1rem 0 0; padding: 0 }
li { padding-bottom: .5rem }

.bundle-card {
  display: grid;
  gap: .3rem;
  padding: .7rem .85rem;
  border: 1px solid var(--border);
  border-radius: var(--radius);
  background: var(--card);
  color: inherit;
  text-decoration: none;
}
.bundle-card:hover { border-color: var(--primary) }
.bundle-card[aria-current] { border-color: var(--primary); box-shadow: inset 4px 0 var(--primary) }
.bundle-card header, .bundle-card footer { display: flex; gap: .4rem; align-items: baseline }
.bundle-card strong, .bundle-card small { flex: 1 }
.bundle-card footer { flex-wrap: wrap }
.bundle-card small { color: var(--muted-foreground); white-space: nowrap }
.bundle-card p { margin: 0; font-size: .9rem }

.workbench {
  display: grid;
  grid-template-columns: 23rem minmax(0, 1fr);
  height: calc(100dvh - var(--look-bars));
}
.queue {
  overflow-y: auto;
  padding: 1.25rem 1rem;
  border-right: 1px solid var(--border);
  background: var(--sidebar);
}
article {
  container-type: inline-size;
  overflow-y: auto;
  display: flex;
  flex-direction: column;
  --label-width: 16rem;
}
.back { display: none; gap: .3rem; align-items: center; padding: 1rem 1rem 0 }

.empty { margin: auto }
/* The article is a column so that its buttons sit at the foot, but its parts mustn't shrink. */
article > :global(*) { flex: none }
.queue > header { display: flex; gap: .5rem; align-items: center; justify-content: space-between }
.queue > header button { flex: none; background: var(--card); box-shadow: 0 0 0 1px var(--border) }
.queue > p { margin: 1rem 0 0 }
.welcome {
  padding: .7rem .85rem;
  border-radius: var(--radius);
  background: var(--selected);
  font-size: .9rem;
}

@media (width < 56rem) {
  .workbench { display: block; height: auto }
  .queue { border: 0; background: none }
  .has-choice .queue, .workbench:not(.has-choice) article { display: none }
  .bundle-card[aria-current] { border-color: var(--border); box-shadow: none }
  article { overflow: visible }
  .back { display: flex }
}
