.shot { display: flex; flex: 1; align-items: center; gap: .75rem; min-width: 0 }
.shot > div { display: grid; flex: 1; min-width: 0; overflow-wrap: anywhere }
.shot-name { font-weight: 600 }
.dropped .shot-name { color: var(--muted-foreground); text-decoration: line-through }
.shot-length { white-space: nowrap; font-variant-numeric: tabular-nums }
.shot:not(:last-child) { margin-inline-end: .5rem }
.paste { align-self: start; justify-self: start; margin-top: -.5rem; font-size: .8125rem }
