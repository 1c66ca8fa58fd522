.request { justify-content: end; border-inline-start: 4px solid var(--miss) }
.request > div { flex: 1 1 18rem; min-width: 0; overflow-wrap: anywhere }
p { margin: 0 }
