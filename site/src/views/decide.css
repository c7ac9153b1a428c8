.decide {
  position: sticky;
  bottom: 0;
  display: flex;
  flex-wrap: wrap;
  gap: .5rem;
  align-items: center;
  margin-top: auto;
  padding: .75rem clamp(1rem, 4cqi, 2.5rem);
  border-top: 1px solid var(--border);
  background: var(--card);
}
.decide small { flex: 1; color: var(--muted-foreground) }

@container (width < 44rem) {
  .decide small { flex-basis: 100% }
  .decide button { flex: auto }
}

/* On a small screen the buttons come after the figures, where they can't cover them. */
@media (width < 56rem) {
  .decide { position: static }
}
