.votes { display: grid; gap: 0.3rem }
.votes p { display: flex; justify-content: space-between; gap: 0.75rem }
.votes p > :last-child { text-align: end }
.winner { color: var(--ink); font-weight: 600 }

.bar { display: grid; grid-template-columns: 1fr 1fr; gap: 3px; height: 0.6rem; margin-bottom: 0.3rem; border-radius: 0.3rem; background: var(--tint) }
.bar > span { background: var(--ink) }
.first { justify-self: end; border-radius: 0.3rem 0 0 0.3rem }
.second { border-radius: 0 0.3rem 0.3rem 0 }
