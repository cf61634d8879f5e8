.comment { display: flex; align-items: start; gap: 0.6rem }
.bubble { flex: 1; min-width: 0; padding: 0.6rem 0.9rem; border-radius: var(--radius); background: var(--secondary) }
.bubble.teacher { background: var(--selected) }
.bubble p { white-space: pre-line }
.bubble button { color: var(--muted-foreground); font-size: 0.85rem }

form { display: flex; flex-direction: row; align-items: start; gap: 0.6rem }
form > div { flex: 1 }
textarea { width: 100% }
