.timeline { margin: 0; padding: 0; list-style: none }
li {
  position: relative;
  display: grid;
  grid-template-columns: 8.5rem 2rem minmax(0, 1fr);
  gap: 0 .75rem;
  padding-bottom: 1rem;
  line-height: 2rem;
}
li:not(:last-child)::before {
  content: "";
  position: absolute;
  inset: 2rem auto 0 calc(10.25rem - 1px);
  border-left: 2px solid var(--border);
}
li:last-child { padding-bottom: 0 }
time, small { color: var(--muted-foreground) }
strong { display: block; padding-block: .3rem; line-height: 1.4rem }
small { display: block; padding-top: .3rem; line-height: 1.4 }
.dot {
  display: grid;
  place-items: center;
  height: 2rem;
  border-radius: 50%;
  background: var(--selected);
  color: var(--primary-text);
}

.slips {
  display: grid;
  grid-template-columns: repeat(auto-fill, minmax(min(19rem, 100%), 1fr));
  gap: .5rem;
}
.slip {
  display: flex;
  gap: .5rem;
  align-items: start;
  padding: .45rem .65rem;
  border: 1px solid var(--border);
  border-radius: var(--radius);
  background: var(--card);
  font-size: .85rem;
  line-height: 1.45;
}
.slip p { display: grid; flex: 1; margin: 0; overflow-wrap: anywhere }
.slip q { color: var(--muted-foreground); font-style: italic }
.missing { border: 1px dashed var(--destructive); background: none; color: var(--destructive) }

@container (width < 38rem) {
  li { grid-template-columns: 2rem minmax(0, 1fr) }
  li:not(:last-child)::before { left: calc(1rem - 1px) }
  .dot { grid-area: 1 / 1 / 3 }
}
