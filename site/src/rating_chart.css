figure { display: grid; gap: 0.5rem; margin: 0 }
.scroller { overflow-x: auto }
.scroller > svg { display: block; width: 100%; max-width: none; height: 225px }

.rule { stroke: var(--border) }
.experiment { fill: none; vector-effect: non-scaling-stroke; stroke: var(--line); stroke-width: 3; stroke-linecap: round }
circle { fill: var(--card); stroke: var(--foreground); stroke-width: 1.5 }
text { text-anchor: middle; dominant-baseline: central }
.rating { fill: var(--foreground); font-weight: 600 }
.attempt { fill: var(--muted-foreground); font-size: 0.85rem }

/* The variables' inks are too dark to tell apart as thin lines. */
.experiment, .key { --line: oklch(from var(--ink) 0.66 0.15 h) }

figcaption { display: flex; flex-wrap: wrap; align-items: center; gap: 0.25rem 1rem; font-size: 0.9rem }
.key { display: inline-flex; align-items: center; gap: 0.4rem; color: var(--ink); font-weight: 600 }
.key::before { content: ""; width: 1.2rem; height: 3px; border-radius: 2px; background: var(--line) }
