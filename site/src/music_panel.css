.input { gap: 0; padding-inline-end: .5rem; font-size: .75rem }
.input input { padding-inline-end: 0; font-size: var(--font-size, .875rem) }
