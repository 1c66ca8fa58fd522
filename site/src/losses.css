.losses { padding: .75rem 1rem; border-inline-start: 3px solid var(--lost); border-radius: 3px; background: color-mix(in srgb, var(--lost) 8%, transparent) }
strong { color: var(--lost) }
ul { margin: .25rem 0 0; padding: 0; list-style: none; overflow-wrap: anywhere }
li { display: flex; flex-wrap: wrap; align-items: center; gap: .25rem .375rem }
p { width: 100%; margin: 0 }
.badge { white-space: normal }
