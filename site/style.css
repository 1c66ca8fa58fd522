@import "stet/look";

/* The build works out the page's colors from this one. `stet doc PAGE-PARTS.look` has the other settings, and the classes. */
@palette { color: #6146d9 }

.sign-in { width: 100%; max-width: 24rem; margin-inline: auto }
.signed-out { visibility: hidden }
.sign-in-again { width: 26rem; border: 0; background: none; box-shadow: none }
.sign-in-again[open] { display: grid; gap: 1rem }
.sign-in-again > .row { order: -1 }
.sign-in-again::backdrop { background: var(--background) }
fieldset[name=code] { display: contents }

.account { display: flex; align-items: center; gap: .5rem; color: inherit; text-decoration: none }
.crumbs { display: flex; gap: .5rem; font-size: .875rem; color: var(--muted-foreground) }
.crumbs a { color: inherit }

/* Each part's color. */
.part-editor { --part: light-dark(#0b6aa8, #6cc0f5) }
.part-director { --part: light-dark(#a34d06, #f7b665) }
.part-composer { --part: light-dark(#6146d9, #b7a8fb) }
.part-badge { color: var(--part); background: color-mix(in srgb, var(--part) 12%, transparent) }
