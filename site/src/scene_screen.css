.scene { display: grid; grid-template-columns: minmax(0, 1fr); align-content: start; gap: 1.25rem; width: 100%; max-width: 96rem; margin-inline: auto; padding: 1.25rem clamp(1rem, 2.5vw, 2rem) 3rem }
.scene > header { display: flex; flex-wrap: wrap; align-items: end; justify-content: space-between; gap: .75rem 2rem }
.heading { min-width: 0 }
h1 { overflow-wrap: anywhere }
.desk { display: grid; grid-template-columns: minmax(0, 1fr); align-items: start; gap: 1.5rem }

@media (min-width: 68rem) {
  .desk { grid-template-columns: minmax(0, 1fr) clamp(24rem, 33vw, 29rem) }
}
