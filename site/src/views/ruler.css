.ruler, .effect { display: grid; grid-template-columns: var(--label-width) 1fr; gap: .9rem 1rem }
.effect { grid-column: 1 / -1; align-items: center; row-gap: .4rem }
.effect header { display: flex; flex-wrap: wrap; align-items: center; gap: .1rem .5rem }
.figures {
  flex-basis: 100%;
  margin: 0;
  color: var(--muted-foreground);
  font-variant-numeric: tabular-nums;
}
.figures b { color: var(--foreground); font-size: 1.35rem; font-weight: 600 }

.scale, .track { display: grid; grid-auto-flow: column; grid-auto-columns: minmax(0, 1fr) }
.scale {
  grid-column: -2;
  margin-bottom: -.8rem;
  font-size: .8rem;
  line-height: 1.25;
  text-align: center;
}
.scale strong, .scale small { display: block; overflow-wrap: break-word; font-size: inherit }
.scale small { color: var(--muted-foreground) }

.track { position: relative; height: 1.75rem }
.zone { background: var(--tone); border-inline: 1px solid var(--background) }
.zone:first-child { border-radius: .4rem 0 0 .4rem }
.zone:nth-last-child(1 of .zone) { border-radius: 0 .4rem .4rem 0 }
.path, .mark { position: absolute; top: 50% }
.path { height: 2px; translate: 0 -50%; background: var(--foreground) }
.mark {
  width: .85rem;
  aspect-ratio: 1;
  translate: -50% -50%;
  border: 2px solid var(--foreground);
  border-radius: 50%;
}
.before { background: var(--card) }
.after { background: var(--foreground) }

@container (width < 38rem) {
  .ruler, .effect { grid-template-columns: minmax(0, 1fr) }
  .scale { margin-bottom: 0; font-size: .7rem }
}
