.votes { display: grid; gap: 0.3rem }
.votes p { display: flex; justify-content: space-between; gap: 0.75rem }
.votes p > :last-child { text-align: end }
.winner { color: var(--ink); font-weight: 600 }

.bar { display: flex; height: 0.6rem; border-radius: 0.3rem; overflow: hidden }
.first { background: color-mix(in srgb, var(--ink) 40%, var(--tint)) }
.ties { background: var(--accent) }
.second { background: var(--ink) }
