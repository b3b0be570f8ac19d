.frame { --label: 12.5rem; --gutter: 4.25rem; --least-day: 2.5px; padding: 0; overflow: hidden }
.frame.zoomed { --least-day: 1.75rem }
.scroller { container-type: inline-size; overflow-x: auto }

/* The days share the width. Once they're too narrow for their numbers, --digits drops to zero. */
.chart {
  --day: max(var(--least-day), (100cqw - var(--label) - var(--gutter)) / var(--days));
  --digits: clamp(0px, (var(--day) - 14.5px) * 1000, 11px);
  --track: calc(var(--day) * var(--days));
  width: calc(var(--label) + var(--track) + var(--gutter));
}

.foot {
  display: flex;
  gap: 1rem;
  align-items: center;
  justify-content: space-between;
  padding: .6rem 1rem;
  border-top: 1px solid var(--border);
}
.foot button { flex: none }

.line { display: grid; grid-template-columns: var(--label) var(--track) }
.track {
  position: relative;
  display: grid;
  grid-template-columns: repeat(var(--days), minmax(0, 1fr));
  align-items: center;
}
.label {
  position: sticky;
  z-index: 2;
  left: 0;
  display: grid;
  align-content: center;
  padding-inline: 1rem .5rem;
  border-right: 1px solid var(--border);
  background: var(--card);
  line-height: 1.25;
}
.label > * { overflow: hidden; text-overflow: ellipsis; white-space: nowrap }
.label a { color: inherit; font-weight: 600; text-decoration: none }
.label a:hover { text-decoration: underline }
.label small { color: var(--muted-foreground) }

.dates .track { align-items: end; padding-block: 1.8rem .3rem; line-height: 1.3 }
.dates span {
  position: relative;
  display: grid;
  place-content: center;
  font-size: var(--digits);
  text-align: center;
}
.dates .monday { font-size: 11px }
.dates small { color: var(--muted-foreground); font-size: var(--digits) }
.dates b {
  position: absolute;
  bottom: calc(var(--digits) * 1.3 + 17px);
  left: 0;
  color: var(--foreground);
  font-size: .85rem;
}
.dates .today {
  min-height: 14px;
  border-radius: 4px;
  background: var(--primary);
  color: var(--primary-foreground);
}
.dates .today.monday { justify-self: center; min-width: max(100%, 14px) }
.dates .today small { color: inherit }

/* Every job's line has the same height, so that the backdrop's units fit them. */
.rows { position: relative }
.job { height: 3.1rem; border-top: 1px solid var(--border) }
.job .track > * { grid-row: 1 }
.rows > svg {
  position: absolute;
  top: 0;
  left: var(--label);
  width: var(--track);
  max-width: none;
  height: 100%;
}
.weekend { fill: var(--muted-foreground); opacity: .07 }
.now { fill: var(--primary); opacity: .13 }
path { fill: none; stroke: var(--muted-foreground); opacity: .6; vector-effect: non-scaling-stroke }

.track .mark {
  z-index: 1;
  display: grid;
  place-content: center;
  justify-self: center;
  width: max(100% - 1px, 6px);
  height: 1.6rem;
  border-width: 1px;
  border-radius: 4px;
  font-size: var(--digits);
  font-weight: 600;
}
.track .recorded { border-radius: 1rem }
.track .old { color: var(--muted-foreground) }
.unsure, .done .booked { opacity: .55 }
.dot {
  justify-self: center;
  width: 6px;
  height: 6px;
  border-radius: 50%;
  background: var(--trade);
  opacity: .7;
}
.idle { border-top: 2px dotted var(--trade); opacity: .7 }
.legend .idle, .legend .wait { width: 1.5rem }
.wait { border-top: 1px solid var(--muted-foreground) }
.remark {
  z-index: 1;
  width: 0;
  margin-left: 3px;
  font-size: .78rem;
  font-weight: 600;
  white-space: nowrap;
}
.remark span { padding: 0 .2rem; border-radius: 4px; background: var(--card) }
.done .remark { color: var(--muted-foreground); font-weight: 400 }

.jump { background: color-mix(in srgb, var(--jump) 9%, transparent) }
.jump .label { box-shadow: inset 4px 0 var(--jump) }
.jump .idle { border-top: 3px solid var(--jump); opacity: 1 }
.jump .remark span { background: var(--jump); color: var(--background) }

/* On a phone, each job's name goes above its line. */
@media (max-width: 40rem) {
  .frame { --label: .75rem }
  .job { height: 4rem }
  .track .mark { height: 1.2rem }
  .job .label, .dates .label {
    display: flex;
    gap: .5rem;
    align-self: start;
    width: max-content;
    max-width: 90cqw;
    padding: .15rem .75rem;
    border: 0;
    box-shadow: none;
    font-size: .85rem;
  }

  /* A name is opaque, so that the lines between jobs pass behind it. */
  .dates .label { background: none }
  .jump .label { background: color-mix(in srgb, var(--jump) 9%, var(--card)) }
}
