.back { display: inline-flex; align-items: center; gap: 0.3rem; text-decoration: none }

.kept { display: grid; grid-template-columns: minmax(0, 1fr); gap: 1rem; max-width: 44rem }
.chosen-options { display: flex; flex-wrap: wrap; gap: 0.75rem 2rem; margin: 0 }
.chosen-options > div { padding-inline-start: 0.7rem; border-inline-start: 3px solid var(--ink) }
dt { color: var(--ink); font-size: 0.9rem; font-weight: 600 }
dd { margin: 0; font: 600 1.2rem/1.3 var(--font-heading) }
.note { break-inside: avoid }
.note p { white-space: pre-wrap }

.missing { display: grid; gap: 0.4rem; margin: 0; padding-inline-start: 1.4rem }

/* Nothing that the layout puts around this screen is printed. */
@media print {
  .back, button { display: none }
  :global(header:has(~ main > .keep-heading)), :global(.toasts) { display: none }
  :global(.keep-heading ~ :not(.kept, .unfinished)) { display: none }
}
