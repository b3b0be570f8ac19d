.months {
  display: grid;
  grid-template-columns: repeat(auto-fit, minmax(min(18rem, 100%), 1fr));
  gap: 2rem;
}

.day {
  display: grid;
  place-items: center;
  width: 100%;
  height: 2.75rem;
  border-radius: 6px;
  opacity: 1;
}
.day:not(.free, .proposed, .booked, .old) { box-shadow: inset 0 0 0 1px var(--border) }
.day:enabled:hover { outline: 2px solid var(--trade) }
.day.past:not(.booked, .old, .proposed) {
  box-shadow: none;
  color: var(--muted-foreground);
  opacity: .55;
}
.day.today time { font-weight: 700; text-decoration: underline; text-underline-offset: .25em }
.elsewhere {
  background: var(--border);
  color: var(--muted-foreground);
  text-decoration: line-through;
}
