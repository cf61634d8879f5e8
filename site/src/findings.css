.effect { display: grid; gap: 0.4rem }
.effect + .effect { padding-top: 0.8rem; border-top: 1px solid var(--border) }
.verdict { font: 600 1.15rem/1.3 var(--font-heading) }
.mixed { font-size: 0.9rem }
details { padding: 0; border: 0 }
summary { padding-block: 0.25rem; color: var(--primary-text) }

.changes { display: grid; gap: 0.5rem; margin: 0; padding: 0; list-style: none }
.changes li { display: flex; align-items: center; justify-content: space-between; gap: 0.75rem }
.changes a { color: inherit }
.gain { flex: none; min-width: 2.4rem; justify-content: center; font-size: 1rem; font-weight: 600 }
.button { justify-self: start }
