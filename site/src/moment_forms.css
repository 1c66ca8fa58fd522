.where { grid-template-columns: minmax(0, 1fr) 7rem }
.hint { min-height: 2.75rem; color: var(--muted-foreground); font-size: .875rem }
.hint p { margin: 0 }
.delete { margin-inline-end: auto; color: var(--lost) }
