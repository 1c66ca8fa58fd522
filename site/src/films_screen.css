.films { display: grid; grid-template-columns: repeat(auto-fill, minmax(18rem, 1fr)); gap: 1rem; padding: 0; list-style: none }
.films li { margin: 0 }
.films a { position: relative; display: grid; gap: 1rem; justify-items: start; height: 100%; padding-top: 2.75rem; overflow: hidden; color: inherit; text-decoration: none }
.films a:hover { border-color: var(--primary) }
.films h2 { overflow-wrap: anywhere }

/* The stripes of a clapperboard. */
.films a::before { content: ""; position: absolute; inset: 0 0 auto; height: 1.5rem; background: repeating-linear-gradient(120deg, #211e30 0 1.5rem, #e9e6f4 1.5rem 3rem) }

dl { display: grid; grid-template-columns: auto 1fr; align-items: baseline; gap: .25rem 1rem; margin: 0 }
dt { color: var(--muted-foreground); font-weight: normal }
dd { margin: 0; overflow-wrap: anywhere }
.offer { border-inline-start: 4px solid var(--part) }
