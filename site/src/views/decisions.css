/* On a phone each row is a card, and a set of bands needs its whole width. */
main :global(td:has(.side)) { flex-basis: 100% }
.side { margin-block: .25rem }
