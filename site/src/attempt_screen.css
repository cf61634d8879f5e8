.back { display: inline-flex; align-items: center; gap: 0.3rem; text-decoration: none }
