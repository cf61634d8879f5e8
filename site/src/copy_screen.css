form { max-width: 56rem; gap: 1.5rem; padding-top: 0.5rem }
.pickers { --gap: 1.4rem }
.columns { row-gap: 1.5rem }
