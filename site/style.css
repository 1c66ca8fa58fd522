@import "stet/look";

/* The build works out the page's colors from this one. `stet doc PAGE-PARTS.look` has the other settings, and the classes. */
@palette { color: #6146d9 }

.sign-in { width: 100%; max-width: 24rem; margin-inline: auto }
.signed-out { visibility: hidden }
.sign-in-again { width: 26rem; border: 0; background: none; box-shadow: none }
.sign-in-again[open] { display: grid; gap: 1rem }
.sign-in-again > .row { order: -1 }
.sign-in-again::backdrop { background: var(--background) }
fieldset[name=code] { display: contents }

.shell > header { padding-inline: clamp(1rem, 2.5vw, 2rem) }
.account { display: flex; align-items: center; gap: .5rem; color: inherit; text-decoration: none }
small { color: var(--muted-foreground) }
.crumbs { display: flex; gap: .5rem; font-size: .875rem; color: var(--muted-foreground) }
.crumbs a { color: inherit }

/* Each part's color. */
.part-editor { --part: light-dark(#0b6aa8, #6cc0f5) }
.part-director { --part: light-dark(#a34d06, #f7b665) }
.part-composer { --part: light-dark(#6146d9, #b7a8fb) }
.part-badge { color: var(--part); background: color-mix(in srgb, var(--part) 12%, transparent) }

/* Each verdict's color. */
:root { --hit: light-dark(#11793f, #55d68e); --miss: light-dark(#96610a, #f2bb4f); --lost: light-dark(#c5252f, #ff8087) }
.verdict-hit { --verdict: var(--hit) }
.verdict-miss { --verdict: var(--miss) }
.verdict-lost { --verdict: var(--lost) }
.verdict-trimmed, .verdict-unscored { --verdict: var(--muted-foreground) }
.verdict { color: var(--verdict); background: color-mix(in srgb, var(--verdict) 12%, transparent) }

/* A moment's number, which is filled in when it's a hit so that color isn't the only sign. */
.pin { display: grid; flex: none; place-items: center; box-sizing: border-box; min-width: 1.5rem; height: 1.5rem; border: 2px solid var(--verdict); border-radius: 1rem; color: var(--verdict); background: var(--background); font-size: .75rem; font-weight: 700; line-height: 1 }
.verdict-hit .pin { color: var(--background); background: var(--verdict) }
.verdict-trimmed .pin { border-style: dashed }
.must-hit svg { display: inline; width: .85em; height: .85em; margin-inline-start: .3em; color: light-dark(#c07c00, #f7b665); fill: currentColor; vertical-align: -.08em }

/* These columns sort as numbers, but read as words. */
.hit-list :is(th, td), .hit-list th button { justify-content: start; text-align: start }
.hit-list th button { flex-direction: row }

/* The form that someone is working in, and a row of its fields. */
.workbench { display: grid; gap: .75rem; padding: 1rem; border: 1px solid color-mix(in srgb, var(--part) 35%, transparent); border-radius: var(--radius); background: color-mix(in srgb, var(--part) 5%, transparent) }
.workbench > footer { justify-content: start; margin: 0; padding: 0; border: 0 }
.fields { display: grid; grid-auto-columns: minmax(0, 1fr); grid-auto-flow: column; align-items: start; gap: .75rem }
.fields input { width: 100%; min-width: 0 }
form.fields { grid-auto-flow: row }
form.fields > .form-error { grid-column: 1 / -1 }
.advice { --gap: .375rem; font-size: .875rem }
.advice button { border: 1px solid color-mix(in srgb, var(--part) 45%, transparent); color: var(--part); background: var(--background) }

/* All five of the ranking's columns fit on a phone. */
@container (width < 24rem) {
  .ranking :is(th, td) { padding-inline: .25rem }
}
