.notice { display: flex; flex-wrap: wrap; gap: .5rem .65rem; align-items: center }
.notice p { flex: 1 1 14rem; margin: 0 }
