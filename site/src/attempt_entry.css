.tiles { display: grid; grid-template-columns: repeat(auto-fit, minmax(9rem, 1fr)); gap: 0.6rem; margin: 0 }
.tiles > div { padding: 0.7rem 0.9rem; border: 1px solid var(--border); border-radius: var(--radius) }
.tiles > .changed { border-color: transparent; background: var(--tint); color: var(--ink) }
.tiles dt { color: var(--ink); font-size: 0.85rem; font-weight: 600 }
.tiles dd { margin: 0; font: 600 1.2rem/1.3 var(--font-heading) }
.tiles .was { font: 0.85rem var(--font-sans) }

.result { display: flex; align-items: center; gap: 1.25rem; padding-block: 0.5rem }
.rating { flex: none; color: var(--muted-foreground); font-family: var(--font-heading) }
.rating strong { color: var(--primary-text); font-size: 3.2rem; line-height: 1 }
.notes { min-width: 0; font: italic 1.15rem/1.45 var(--font-heading); white-space: pre-line }
.recipe { --gap: 0.5rem; padding-top: 0.5rem }
.recipe :global(h2) { font-size: 1.05rem }
