.about a { font-size: 1.05rem; font-weight: 600; color: inherit; text-decoration: none; overflow-wrap: anywhere }
.about a:hover { color: var(--primary-text); text-decoration: underline }
.dots { display: flex; flex: none; flex-wrap: wrap; justify-content: end; gap: .25rem; max-width: 16rem }
.dots i { width: .625rem; height: .625rem; border-radius: 50%; background: var(--verdict) }
.add-scene { max-width: 28rem }
.add-scene > div { flex: 1 }
