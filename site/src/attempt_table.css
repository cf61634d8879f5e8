.name { display: block }
.name a { font-weight: 600 }

/* This lifts the button above the link that covers its row. */
.button { position: relative; z-index: 1 }
.comments { display: inline-flex; align-items: center; gap: 0.3rem; vertical-align: middle; color: var(--primary-text) }
