.welcome { display: grid; grid-template-columns: minmax(0, 1fr); align-items: center; gap: 2rem 4rem; max-width: 70rem; margin-inline: auto; padding: clamp(1.5rem, 5vh, 4rem) clamp(1rem, 3vw, 2rem) }
.pitch { display: grid; gap: 1.25rem }
h1 { display: flex; align-items: center; gap: .75rem; font-size: clamp(1.75rem, 4.5vw, 3rem); letter-spacing: -.03em }
h1 :global(svg) { flex: none; width: 1em; height: 1em; color: var(--primary-text) }
.lead { color: var(--muted-foreground); font-size: 1.25rem }
ul { display: grid; gap: .75rem; margin: 0; padding: 0; list-style: none }
li { display: flex; align-items: center; gap: .75rem }
.part-badge { display: grid; flex: none; place-items: center; width: 2.25rem; height: 2.25rem; border-radius: 50% }
.demo { display: grid; grid-column: 1 / -1; grid-template-columns: minmax(0, 1fr); gap: .75rem }
input { width: 14rem }
output { min-width: 9.5rem; font-weight: 600; font-variant-numeric: tabular-nums; text-align: end }

@media (min-width: 56rem) {
  .welcome { grid-template-columns: minmax(0, 1fr) 22rem }
}
