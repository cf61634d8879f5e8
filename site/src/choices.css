.choice { display: inline-block; padding: 0.1rem 0.6rem; border-radius: 1rem; color: var(--muted-foreground) }
.choice.changed { background: var(--tint); color: var(--ink); font-weight: 600 }
legend { margin-bottom: 0.5rem }
legend small { margin-inline-start: 0.3rem; color: var(--muted-foreground); font-weight: 400 }
