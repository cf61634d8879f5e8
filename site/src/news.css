.news { margin: 0 -0.6rem 0.75rem; padding: 0; list-style: none }
.news a { display: grid; padding: 0.5rem 0.6rem; border-radius: var(--radius); color: inherit; text-decoration: none }
.news a:hover { background: var(--secondary) }
.news p { display: -webkit-box; -webkit-box-orient: vertical; -webkit-line-clamp: 2; overflow: hidden }
