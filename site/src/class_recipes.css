.uses { display: grid; gap: 0.4rem; margin: 0 }
.uses > div { display: flex; justify-content: space-between; gap: 0.75rem; color: var(--muted-foreground) }
.uses > .used { color: var(--ink); font-weight: 600 }
dt, dd { margin: 0; color: inherit; font: inherit }
dd { flex: none }
