.goal { max-width: 44rem; font: italic 1.1rem/1.4 var(--font-heading) }
.sections { display: flex; gap: 1.5rem; border-bottom: 1px solid var(--border); overflow-x: auto }

.sections :global(a) {
  display: flex;
  align-items: center;
  gap: 0.4rem;
  padding-block: 0.6rem;
  border-bottom: 2px solid transparent;
  color: var(--muted-foreground);
  font-weight: 500;
  text-decoration: none;
  white-space: nowrap;
}

.sections :global(a:hover) { color: var(--foreground) }
.sections :global(a[aria-current]) { border-color: var(--primary); color: var(--foreground) }
