article {
  display: grid;
  align-content: start;
  gap: 0.8rem;
  padding: 0 1rem 1rem;
  border: 1px solid var(--border);
  border-radius: var(--radius);
  background: var(--card);
  overflow: hidden;
}

header { display: flex; justify-content: space-between; gap: 1rem; margin-inline: -1rem; padding: 0.6rem 1rem; background: var(--tint); color: var(--ink) }
header h3 { color: inherit; font-size: 1rem }
header span { display: flex; flex: none; align-items: center; gap: 0.25rem; font-size: 0.9rem }

article.untested { border-style: dashed; border-color: var(--input); background: none }
article.untested > header { padding-bottom: 0; background: none }
article.untested > header span { color: var(--muted-foreground) }
