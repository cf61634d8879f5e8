legend { margin-bottom: 0.5rem }
legend small { margin-inline-start: 0.3rem; color: var(--muted-foreground); font-weight: 400 }
