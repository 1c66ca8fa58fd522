.history { display: grid; gap: .875rem; margin: 0; padding: 0; list-style: none }
li { display: flex; gap: .75rem; margin: 0; overflow-wrap: anywhere }
p { margin: 0 }
.who { display: grid; flex: none; place-items: center; width: 1.75rem; height: 1.75rem; border-radius: 50% }
.effect { color: var(--verdict); font-size: .875rem }
.signature { display: flex; flex-wrap: wrap; column-gap: .75rem }
