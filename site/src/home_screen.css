.dish { display: grid; gap: 0.6rem; color: inherit; text-decoration: none }
.dish:hover { border-color: var(--primary) }
.dish h2 { font-size: 1.55rem }
.option { display: inline-flex; align-items: center; gap: 0.3rem }
.standing { margin-top: 0.2rem; font-weight: 600 }
