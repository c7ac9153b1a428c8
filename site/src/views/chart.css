figure { display: grid; gap: .75rem; margin-inline: 0 }
figcaption { display: grid; gap: .5rem; order: -1 }
.legend { display: flex; flex-wrap: wrap; gap: .4rem; align-items: center }
.chart {
  display: grid;
  grid-template-columns: repeat(12, minmax(0, 1fr));
  --column-gap: clamp(2px, 1vw, .75rem);
  gap: var(--column-gap);
  margin: 0;
  padding: 0;
}
li { position: relative; display: grid; align-content: start; text-align: center }
.has-start::before {
  content: "";
  position: absolute;
  inset-block: 0;
  left: calc(var(--column-gap) / -2 - 1px);
  border-left: 2px dashed var(--foreground);
}
.start { display: flex; flex-wrap: wrap; gap: 0 .2rem; align-items: center; font-weight: 600 }
li .start { justify-content: center }
li > span { margin-top: .3rem }
b { font-size: 1.3rem; line-height: 1.2 }
.unit { color: var(--muted-foreground) }
.net { display: flex; flex-wrap: wrap; gap: 0 .3rem; justify-content: center; font-weight: 700 }
.stack-of-bands {
  display: flex;
  flex-direction: column-reverse;
  height: 12rem;
  overflow: hidden;
  border-radius: .35rem;
}
.slice {
  display: grid;
  place-items: center;
  background: var(--tone);
  box-shadow: inset 0 1px var(--background);
  font-size: .75rem;
  line-height: 1;
}

@media (width < 44rem) {
  li { font-size: .7rem }
  b { font-size: .9rem }
  .unit { display: none }
  li .start { margin-top: .3rem; font-size: .62rem; line-height: 1.15 }
  .legend .start { flex-basis: 100% }
}
