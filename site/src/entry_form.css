.scale { --ink: var(--primary-text); --tint: var(--selected); display: grid; grid-template-columns: repeat(10, 1fr); gap: 0.35rem }
.scale label.option { padding-inline: 0; border-radius: var(--radius); font-weight: 600; text-align: center }

@media (max-width: 40rem) {
  .scale { grid-template-columns: repeat(5, 1fr) }
}
