.frame { --label: 12.5rem; --day: 1.2rem; padding: 0; overflow: hidden }
.scroller { overflow-x: auto }
.chart { min-width: calc(var(--label) + var(--days) * var(--day)) }
.legend { padding: .75rem 1rem; border-top: 1px solid var(--border) }

.line { display: grid; grid-template-columns: var(--label) 1fr }
.track { position: relative; display: grid; grid-template-columns: repeat(var(--days), minmax(0, 1fr)); align-items: center }
.label { position: sticky; z-index: 2; left: 0; display: grid; align-content: center; padding-inline: 1rem .5rem; border-right: 1px solid var(--border); background: var(--card); line-height: 1.25 }
.label > * { overflow: hidden; text-overflow: ellipsis; white-space: nowrap }
.label a { color: inherit; font-weight: 600; text-decoration: none }
.label a:hover { text-decoration: underline }
.label small { color: var(--muted-foreground) }

.dates .track { padding-block: 1.7rem .3rem; font-size: .7rem; line-height: 1.3; text-align: center }
.dates span { position: relative; display: grid; border-radius: 4px }
.dates small { color: var(--muted-foreground); font-size: 1em }
.dates b { position: absolute; bottom: calc(100% + .15rem); left: .25rem; color: var(--foreground); font-size: .85rem }
.dates .today, .dates .today small { background: var(--primary); color: var(--primary-foreground) }

/* Every job's line has the same height, so that the backdrop's units fit them. */
.rows { position: relative }
.job { height: 3.1rem; border-top: 1px solid var(--border) }
.job .track > * { grid-row: 1 }
svg { position: absolute; top: 0; left: var(--label); width: calc(100% - var(--label)); height: 100% }
.weekend { fill: var(--muted-foreground); opacity: .07 }
.now { fill: var(--primary); opacity: .13 }
path { fill: none; stroke: var(--muted-foreground); stroke-width: 1; opacity: .6; vector-effect: non-scaling-stroke }

.track .mark { z-index: 1; display: grid; place-content: center; height: 1.7rem; margin-inline: .5px; border-radius: 5px; font-size: .7rem; font-weight: 600 }
.track .old { color: var(--muted-foreground) }
.unsure, .done .mark { opacity: .55 }
.dot { justify-self: center; width: .5rem; height: .5rem; border-radius: 50%; background: var(--trade); opacity: .6 }
.idle { border-top: 2px dotted var(--trade); opacity: .7 }
.legend .idle { width: 1.5rem }
.remark { z-index: 1; padding-left: .3rem; font-size: .8rem; font-weight: 600; white-space: nowrap; pointer-events: none }
.remark span { padding: 0 .25rem; border-radius: 4px; background: var(--card) }
.done .remark { color: var(--muted-foreground); font-weight: 400 }

.jump .track { background: color-mix(in srgb, var(--jump) 9%, transparent) }
.jump .label { box-shadow: inset 4px 0 var(--jump) }
.jump .idle { border-top: 3px solid var(--jump); opacity: 1 }
.jump .remark span { background: var(--jump); color: var(--background) }

@media (max-width: 40rem) { .frame { --label: 8rem; font-size: .85rem } .label { padding-left: .6rem } }
