.moment, .landing, .result { display: flex; align-items: center; gap: .75rem }
.moment { min-width: 11rem }
.moment > div, .two-lines { display: grid; text-align: start }
.moment strong { font-weight: 600; white-space: normal; overflow-wrap: anywhere }
.place { font-weight: normal; white-space: normal }
.verdict-trimmed .moment-label { color: var(--muted-foreground); text-decoration: line-through }
.timecode, .offset { font-variant-numeric: tabular-nums }
.gauge { width: 6.5rem; flex: none }
.gauge line { stroke: var(--border); stroke-width: 2 }
.gauge .center { stroke: var(--muted-foreground); stroke-width: 1 }
.gauge rect { fill: color-mix(in srgb, var(--hit) 20%, transparent) }
.gauge circle { fill: var(--verdict); stroke: var(--background); stroke-width: 1.5; transition: cx .2s }

/* Where the table is narrow, the figures matter more than the gauge. */
@media (width < 44rem), (68rem <= width < 76rem) {
  .gauge { display: none }
}
