.best { display: flex; flex-wrap: wrap; align-items: center; gap: 0.75rem 1.5rem }
.best hgroup { margin-inline-end: auto }
.choices { color: var(--foreground) }
.score { color: var(--muted-foreground) }
.score strong { color: var(--foreground); font: 600 1.8rem/1 var(--font-heading) }
