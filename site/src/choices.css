.choice { display: inline-block; margin-inline: -0.5rem 0; padding: 0.1rem 0.5rem; border-radius: 0.8rem; color: var(--muted-foreground) }
.choice.changed { background: var(--tint); color: var(--ink); font-weight: 600 }
