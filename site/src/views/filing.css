.filing { width: 38rem }
form {
  display: grid;
  grid-template-columns: repeat(auto-fit, minmax(14rem, 1fr));
  gap: 1rem;
  align-items: start;
}
.whole { grid-column: 1 / -1 }
