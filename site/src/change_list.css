/* Thirty rows scroll in their own box, so that Save and the ranking stay near the fields above. */
.changes { display: grid; gap: .25rem; max-height: 17rem; margin: 0 -.25rem; padding: .25rem; overflow-y: auto; list-style: none; font-size: .875rem }
.changes li { display: grid; grid-template-columns: minmax(0, 1fr) 7.5rem auto; align-items: center; gap: .375rem; margin: 0 }
.changes input { width: 100%; min-width: 0 }
.change-place { justify-self: start; padding-inline: .25rem; font-variant-numeric: tabular-nums; white-space: normal; text-align: start }
