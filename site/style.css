@import "stet/look";

@palette { color: #0f6b5c; gray: warm }

:root {
  --font-heading: "Iowan Old Style", Charter, Georgia, "Liberation Serif", serif;
}

/* The bands' colors, which views/tones.stet hands out. Text can be read on each of them. */
.tone-green-1 { --tone: light-dark(#b5e2cf, #1d4f41) }
.tone-green-2 { --tone: light-dark(#74c4a6, #22705a) }
.tone-green-3 { --tone: light-dark(#48ab89, #1f8265) }
.tone-sand-1 { --tone: light-dark(#edeae3, #302e2a) }
.tone-sand-2 { --tone: light-dark(#ecdcb9, #4f4530) }
.tone-sand-3 { --tone: light-dark(#dcc28a, #6b5a33) }
.tone-none { --tone: transparent }

.shell > header { padding-inline: 1rem }
.shell > .unsaved { margin: 0; border-radius: 0 }
.status { white-space: nowrap }
.badge.band { background: var(--tone); color: var(--foreground) }
.shell > header > .row { flex-wrap: nowrap; gap: .1rem }
.data-table .row-link small { display: inline }

/* A toast keeps clear of a bundle's buttons. On a small screen they scroll by at the foot. */
@media (width >= 56rem) {
  .workbench ~ * .toasts { --toasts-inset: auto auto 1rem 1rem }
}
@media (width < 56rem) {
  .has-choice:has(.decide) ~ * .toasts { --toasts-inset: 4rem 1rem auto auto }
}
