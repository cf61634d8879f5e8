.name { font-weight: 600 }
.tick { display: flex; align-items: center; gap: 0.25rem; color: var(--ink); font-weight: 600 }

/* A long address wraps, so that it doesn't push the other columns out of sight. */
.email { display: block; width: max-content; max-width: 16rem; white-space: normal; overflow-wrap: anywhere }

/* This lifts the link above the one that covers its row. */
.keep { position: relative; z-index: 1 }
