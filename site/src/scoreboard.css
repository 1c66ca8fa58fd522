.scoreboard { display: flex; flex-wrap: wrap; gap: .5rem 1.75rem; margin: 0 }
dt { font-size: .75rem; font-weight: normal; color: var(--muted-foreground) }
dd { margin: 0; font-size: 1.25rem; font-weight: 650; font-variant-numeric: tabular-nums; white-space: nowrap }

@media (width < 44rem) {
  .scoreboard { column-gap: .875rem }
  dd { font-size: .8125rem }
}
