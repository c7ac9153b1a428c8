.notice { display: flex; flex-wrap: wrap; gap: .5rem .65rem; align-items: center }
.notice p { flex: 1 1 14rem; margin: 0 }
.notice button { background: var(--card); box-shadow: 0 0 0 1px var(--border) }
