form { gap: .5rem }
.band-row {
  display: grid;
  grid-template-columns: minmax(0, 3fr) minmax(0, 2fr) 3.5rem 2.25rem;
  gap: .5rem;
  align-items: center;
}
.band-row [type=checkbox] { justify-self: center }
.heading { align-items: end; color: var(--muted-foreground); font-size: .85rem }
p { min-height: 1lh; margin: 0 }
.start { justify-self: start }
