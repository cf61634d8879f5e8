.welcome { display: flex; flex-wrap: wrap; align-items: center; align-content: center; gap: 2.5rem 4rem; max-width: 70rem; min-height: 100dvh; margin-inline: auto; padding: 2rem 1.25rem }
.pitch { display: grid; flex: 1 1 26rem; gap: 1rem }
.kicker { display: flex; align-items: center; gap: 0.5rem; color: var(--primary-text); font-weight: 600 }
h1 { font-size: clamp(2.4rem, 6vw, 4rem); line-height: 1 }
.lead { max-width: 32rem; color: var(--muted-foreground); font-size: 1.2rem }

.example { display: grid; gap: 0.5rem; max-width: 36rem; margin-top: 1rem }
.attempt { display: flex; align-items: center; gap: 1rem; padding: 0.75rem 1rem }
.attempt strong { white-space: nowrap }
.rating { margin-inline-start: auto; font: 600 1.3rem var(--font-heading) }
.lesson { color: var(--success); font: italic 600 1.3rem var(--font-heading); text-align: end }

/* On a phone, the form matters more. */
@media (max-width: 40rem) {
  .example { display: none }
}
