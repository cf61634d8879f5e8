.variable { display: grid; gap: 0.5rem; padding: 0.75rem; border-radius: var(--radius); background: var(--tint) }
.line { display: flex; align-items: start; gap: 0.5rem }
.line > div { flex: 1; min-width: 0 }
.line > div > input { width: 100% }
.line > label { margin-top: 0.3rem }
.name { color: var(--ink); font-weight: 600 }
.add { justify-self: start; align-self: start }
