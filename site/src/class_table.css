.name { font-weight: 600 }
.tick { display: flex; align-items: center; gap: 0.25rem; color: var(--ink); font-weight: 600 }
