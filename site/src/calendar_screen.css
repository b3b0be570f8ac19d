.calendar { position: relative; padding-top: .4rem }
.buttons { position: absolute; top: 0; right: 0 }

.square {
  display: grid;
  grid-template-columns: minmax(0, 1fr);
  gap: 3px;
  align-content: start;
  min-height: 6rem;
  padding: .35rem;
  border: 1px solid var(--border);
  border-radius: 6px;
  background: var(--card);
}
.square p {
  margin: 0;
  display: flex;
  gap: .3rem;
  align-items: center;
  color: var(--muted-foreground);
  font-size: .85rem;
}
.square .badge { margin-left: auto }
.today { border-color: var(--primary); box-shadow: 0 0 0 1px var(--primary) }
.today p { color: var(--primary-text); font-weight: 700 }

a {
  position: relative;
  display: grid;
  padding: .2rem .4rem;
  border-radius: 5px;
  color: inherit;
  line-height: 1.25;
  text-decoration: none;
}
a b, a small {
  overflow: hidden;
  color: inherit;
  font-size: .8rem;
  text-overflow: ellipsis;
  white-space: nowrap;
}
a.old b { font-weight: 400; text-decoration: line-through }

/* On a phone the month is a list of just the days that have something on. */
@media (max-width: 40rem) {
  .square { min-height: 0 }
  .idle { display: none }
}
