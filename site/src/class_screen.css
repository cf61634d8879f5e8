.stats > div { border-top: 0 }
