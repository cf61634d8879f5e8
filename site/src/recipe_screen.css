.ingredients, .method { display: grid; gap: 0.4rem; margin: 0 0 0.5rem; padding-inline-start: 1.4rem }
.method { gap: 0.7rem; max-width: 40rem }
li::marker { color: var(--primary-text); font-weight: 600 }
