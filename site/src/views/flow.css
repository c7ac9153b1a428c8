/* Every row is 2rem high, which flow.stet counts on to make the lines meet the names. */
.flow-chart { position: relative; --gutter: clamp(1.5rem, 14cqi, 10rem) }
.flow-chart > svg {
  position: absolute;
  left: calc(50% - var(--gutter) / 2);
  width: var(--gutter);
  height: 100%;
}
path { fill: none; stroke: var(--border); stroke-width: 2; vector-effect: non-scaling-stroke }
path.moving { stroke: var(--ink-1); stroke-width: 3 }
path.loose { stroke-dasharray: 3 4 }

.pair {
  position: absolute;
  inset-inline: 0;
  display: grid;
  grid-template-columns: repeat(2, minmax(0, 1fr));
  gap: var(--gutter);
}
.home {
  display: flex;
  flex-direction: column;
  border-radius: var(--radius);
  outline: 1px solid var(--border);
  background: var(--card);
}
.vacant {
  outline-style: dashed;
  outline-color: var(--input);
  background: none;
  color: var(--muted-foreground);
}
h4, li, footer {
  height: 2rem;
  margin: 0;
  padding-inline: .75rem;
  line-height: 2rem;
  white-space: nowrap;
}
h4, .name { overflow: hidden; text-overflow: ellipsis }
h4 { font-size: .9rem }
ul { flex: 1; margin: 0; padding: 0; list-style: none }
li { display: flex; gap: .4rem; align-items: center }
li.moving { background: var(--tint-1) }
.age, footer span { color: var(--muted-foreground) }
.key { display: flex; color: var(--primary-text) }
.income { margin-left: auto; font-variant-numeric: tabular-nums }
.changed {
  padding-inline: .35rem;
  border-radius: .25rem;
  background: var(--warning-soft);
  font-weight: 700;
  line-height: 1.5rem;
}
footer { box-shadow: 0 -1px var(--border); text-align: right; font-variant-numeric: tabular-nums }

@container (width < 44rem) {
  .age, .badge { display: none }
  h4, li, footer { padding-inline: .4rem; font-size: .75rem }
  li { gap: .2rem }
}
@container (width < 30rem) {
  .flow-chart { --gutter: 1.5rem }
  footer { font-size: .7rem }
}
