.forecast { display: grid; align-content: start; gap: 0.5rem; padding: 1.1rem 1.25rem; border-radius: var(--radius); background: var(--secondary) }
.forecast h3 { display: flex; align-items: center; gap: 0.5rem; font: 600 1.25rem var(--font-heading) }
.forecast ul { display: grid; gap: 0.3rem; margin: 0; padding: 0; list-style: none }
.good { background: var(--success-soft) }
.good h3 { color: var(--success) }
.poor { background: var(--warning-soft) }
.poor h3 { color: var(--warning) }
