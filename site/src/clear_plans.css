/* Only the list scrolls, so the buttons stay in reach however long it is. */
.plans { max-height: max(6rem, 100dvh - 15rem); overflow-y: auto; padding-inline: 0.75rem; border: 1px solid var(--border); border-radius: var(--radius) }
.staying { margin-block: 0 0.75rem; color: var(--muted-foreground) }
