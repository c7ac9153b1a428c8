.receipt {
  display: grid;
  grid-template-columns: minmax(0, 1fr);
  gap: 1.25rem;
  padding: 1.5rem clamp(1rem, 4cqi, 2.5rem);
}
header { display: flex; flex-wrap: wrap; gap: 1rem; align-items: center }
hgroup { flex: 1 1 12rem }
h2 { font: 700 1.9rem/1.2 var(--font-heading) }
h3 { margin-bottom: -.5rem; font-size: 1.05rem }
.seal {
  display: grid;
  place-items: center;
  width: 3.25rem;
  aspect-ratio: 1;
  border-radius: 50%;
  background: var(--secondary);
  font-size: 1.5rem;
}
.seal.approved { background: var(--success-soft); color: var(--success) }
ul {
  display: grid;
  grid-template-columns: repeat(auto-fill, minmax(14rem, 1fr));
  gap: .75rem;
  margin: 0;
  padding: 0;
}
li { display: grid; gap: .3rem; justify-items: start }

@media (prefers-reduced-motion: no-preference) {
  .seal { animation: stamp .25s ease-out }
  @keyframes stamp { from { scale: 1.8; opacity: 0 } }
}
