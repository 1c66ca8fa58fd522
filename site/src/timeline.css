.timeline { margin: 0; border: 1px solid #2c2840; border-radius: calc(var(--radius) * 1.5); color: var(--foreground); background: #15131f; --background: #15131f }
.trial { outline: 2px dashed #d9951a; outline-offset: 2px }
.scroller { overflow-x: auto }
.lanes { --tempo-lane: 0rem; display: grid; grid-template-columns: 4.5rem 1fr; min-width: 46rem; padding: .75rem 1.5rem 0 1rem }
.lane-names { display: grid; grid-template-rows: 5.5rem 3rem 3.25rem var(--tempo-lane); align-items: center; padding-top: 1.5rem; font-size: .75rem; font-weight: 600 }
.lane-names span { color: var(--part) }

/* Time runs left to right in any language. What's inside lets the pointer through to the tracks. */
.tracks { position: relative; direction: ltr; user-select: none }
.markable { cursor: crosshair }
.tracks > * { pointer-events: none }
.ruler, .shot-lane, .beat-lane { position: relative }
.ruler { height: 1.25rem; margin-bottom: 5.75rem; overflow: hidden; border-bottom: 1px solid #332f48 }
.ruler span { position: absolute; bottom: 0; padding-left: .3rem; border-left: 1px solid #4a4566; color: var(--muted-foreground); font-size: .6875rem; font-variant-numeric: tabular-nums }

.shot-lane { height: 3rem; margin: 0 }
.shot-lane.vacant { border: 1px dashed #4a4566; border-radius: 4px }
.clip { position: absolute; inset-block: 0; display: grid; align-content: center; box-sizing: border-box; overflow: hidden; border-radius: 4px; outline: 1px solid #15131f; background: #1f4d70; font-size: .75rem; line-height: 1.3; white-space: nowrap }
.clip:nth-child(even) { background: #2a608a }
.clip > * { z-index: 1; justify-self: start; max-width: 100%; background: inherit; overflow: hidden; padding-inline: .375rem .125rem; text-overflow: ellipsis }
.clip strong { font-weight: 600 }
.clip span { color: #c3e0f5; font-variant-numeric: tabular-nums }
.trimmed-head { border-left: 3px dotted #9fd8ff }
.trimmed-tail { border-right: 3px dotted #9fd8ff }

/* A pulse is as wide as the tolerance on both sides, and the line down its middle is the beat. */
.beat-lane { height: 3.25rem; margin: 0 }
.pulse { position: absolute; top: .375rem; height: 1.75rem; translate: -50%; border-radius: 2px; background: #8f7bf02e }
.pulse::before { content: ""; position: absolute; inset: 35% auto 0 50%; width: 1px; background: #9c8cf0 }
.downbeat::before { top: 0; width: 2px; margin-left: -1px; background: #cfc5ff }
.pulse span { position: absolute; top: 100%; left: 50%; translate: -50%; color: #b7a8fb; font-size: .6875rem }
.vacant { display: grid; place-items: center; color: var(--muted-foreground); font-size: .8125rem }

/* Each tempo hangs from its beat, and there's room for one at the scene's last frame. */
.with-tempos { --tempo-lane: 3rem; padding-right: 3rem }
.tempo-lane { position: relative; height: var(--tempo-lane) }
.tempo-row-0 { --drop: 0rem }
.tempo-row-1 { --drop: 1rem }
.tempo-row-2 { --drop: 2rem }
.tempo-stem { position: absolute; top: -.125rem; width: 1px; height: calc(var(--drop) + 1rem); translate: -50%; background: #9c8cf0 }
.tempo-mark { position: absolute; z-index: 1; top: var(--drop); box-sizing: border-box; overflow: hidden; padding-inline: .25rem; border-radius: 2px; color: #15131f; background: #b7a8fb; font-size: .6875rem; font-weight: 650; line-height: .9375rem; font-variant-numeric: tabular-nums; white-space: nowrap; text-overflow: ellipsis; pointer-events: auto }

.row-0 { top: 1.625rem }
.row-1 { top: 3.375rem }
.row-2 { top: 5.125rem }
.stem { position: absolute; bottom: calc(1.125rem + var(--tempo-lane)); width: 2px; translate: -50%; background: var(--verdict) }
.stem.verdict-trimmed { bottom: calc(6.25rem + var(--tempo-lane)); opacity: .5 }
.tracks > .pinned-label { position: absolute; z-index: 1; display: flex; align-items: center; gap: .25rem; min-width: 1.5rem; translate: -.75rem; font-size: .75rem; pointer-events: auto }
.tracks > .points-left { flex-direction: row-reverse; translate: calc(-100% + .75rem) }
.label-text { overflow: hidden; border-radius: 3px; background: #15131f; white-space: nowrap; text-overflow: ellipsis }
.verdict-trimmed .label-text { color: var(--muted-foreground); text-decoration: line-through }
.cursor { position: absolute; inset-block: 0; width: 1px; background: #fff8 }
.playhead { position: absolute; z-index: 2; inset-block: 0; width: 2px; translate: -50%; background: #fff; box-shadow: 0 0 .5rem #fff }

figcaption { display: flex; flex-wrap: wrap; align-items: center; gap: .5rem 1rem; margin-top: .25rem; padding: .5rem 1.5rem .5rem 1rem; border-top: 1px solid #2c2840; color: var(--muted-foreground); font-size: .8125rem }
.readout { flex: 1; margin: 0; font-variant-numeric: tabular-nums }
.zoom { display: grid; grid-template-columns: auto 1fr; align-items: center; gap: .75rem; width: min(20rem, 100%) }
.play { min-width: 4.5rem }
