.impact { display: grid; gap: .375rem; margin: 0; padding: 0; list-style: none; font-size: .875rem }
.impact:empty { display: none }
li { margin: 0; padding: .375rem .625rem; border-inline-start: 3px solid var(--verdict); border-radius: 3px; background: color-mix(in srgb, var(--verdict) 9%, transparent); overflow-wrap: anywhere }
strong { color: var(--verdict) }
