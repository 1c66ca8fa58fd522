.tempo { min-width: 3rem; font-weight: 650; font-variant-numeric: tabular-nums }
.tempo[aria-pressed=true] { border-color: var(--primary); color: var(--primary-foreground); background: var(--primary) }
.hit-bar { display: inline-flex; align-items: center; gap: .5rem }
.bar { width: 3rem; height: .375rem; overflow: hidden; border-radius: 1rem; background: var(--border) }
.bar i { display: block; height: 100%; background: var(--hit) }

@container (width < 24rem) {
  .bar { display: none }
}
