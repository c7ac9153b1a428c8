.take-back { width: 34rem }
.objections { display: grid; gap: .5rem }
ul, p { margin: 0 }
