/* On a phone each row is a card, and a set of bands or a reason needs its whole width. */
main :global(td:has(.side, .reason)) { flex-basis: 100% }
.side { margin-block: .25rem }
.reason { overflow-wrap: anywhere }
