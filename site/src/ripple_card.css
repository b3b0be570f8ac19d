.top {
  display: flex;
  gap: 1rem;
  align-items: start;
  justify-content: space-between;
  overflow-wrap: anywhere;
}
.parts {
  display: grid;
  grid-template-columns: repeat(auto-fit, minmax(min(22rem, 100%), 1fr));
  gap: 1.25rem 2.5rem;
  align-items: start;
}
.outcome { font-size: 1.1rem; font-weight: 600 }

.callout {
  --gap: .35rem;
  padding: .75rem 1rem;
  border-left: 4px solid var(--jump);
  border-radius: 0 8px 8px 0;
  background: color-mix(in srgb, var(--jump) 9%, transparent);
}
.callout h3 { display: flex; gap: .5rem; align-items: center; color: var(--jump) }

.bars {
  display: grid;
  grid-template-columns: fit-content(11rem) 1fr max-content;
  gap: .45rem .75rem;
  margin: 0;
  padding: 0;
  font-size: .9rem;
}
.bars li {
  display: grid;
  grid-column: 1 / -1;
  grid-template-columns: subgrid;
  align-items: center;
  margin: 0;
}
.title { overflow: hidden; text-overflow: ellipsis; white-space: nowrap }
.number { text-align: end }
.bar { display: flex; height: .8rem }
.bar i { background: color-mix(in srgb, var(--muted-foreground) 35%, transparent) }
.bar .added { background: color-mix(in srgb, var(--jump) 45%, transparent) }
.biggest { color: var(--jump); font-weight: 700 }
.biggest .added { background: var(--jump) }
