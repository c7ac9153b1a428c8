.setup > section {
  display: grid;
  grid-template-columns: minmax(0, 1fr) minmax(0, 2fr);
  gap: 1rem 3rem;
  align-items: start;
}
.setup > section > :global(*) { margin-block: 0 }

@media (width < 56rem) {
  .setup > section { grid-template-columns: minmax(0, 1fr) }
}
