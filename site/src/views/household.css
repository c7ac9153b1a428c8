.household { width: min(30rem, 100vw) }
header { display: flex; align-items: center; justify-content: space-between; margin-bottom: 1rem }
h2 { margin: 0; font: 700 1.6rem/1.2 var(--font-heading) }
h2 small { font: 400 .9rem var(--font-sans) }
h3 { margin: 1.5rem 0 .25rem; font-size: 1rem }
