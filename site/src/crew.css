.crew { display: grid; grid-template-columns: repeat(auto-fit, minmax(17rem, 1fr)); gap: 1rem; padding: 0; list-style: none }
li { display: grid; align-content: start; gap: .75rem; margin: 0; border-top: 3px solid var(--part) }
h3 { display: flex; align-items: center; gap: .5rem; color: var(--part) }
h3 small { font-weight: normal }
.row { min-height: 2.25rem }
.holder { flex: 1; font-weight: 500; overflow-wrap: anywhere }
form > div { flex: 1; min-width: 0 }
.person { flex: 1; min-width: 0 }
.person p { margin: 0 }
