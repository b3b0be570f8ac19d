@import "stet/look";

/* Garden green on warm grays. Orange is kept for the visit that makes the biggest jump. */
@palette { color: #2f6b4a; gray: warm }

:root {
  --font-heading: "Iowan Old Style", Charter, Georgia, serif;
  --jump: light-dark(#b93a06, #ff9a62);
}

/* Each contractor keeps one color on every screen. */
.trade-0 { --trade: light-dark(#56687c, #9fb3c8) }
.trade-1 { --trade: light-dark(#946014, #e2b45e) }
.trade-2 { --trade: light-dark(#1f66b8, #7db4f5) }
.trade-3 { --trade: light-dark(#8347ad, #c79ae8) }
.trade-4 { --trade: light-dark(#0d7a78, #5fcfc9) }
.trade-5 { --trade: light-dark(#b23a6c, #f08db6) }
.trade-6 { --trade: light-dark(#5a7518, #acc965) }
.trade-7 { --trade: light-dark(#4a4fb5, #a3a7f5) }

.account { display: flex; gap: .5rem; align-items: center; color: inherit; text-decoration: none }
.cards {
  display: grid;
  grid-template-columns: repeat(auto-fill, minmax(min(19rem, 100%), 1fr));
  gap: 1rem;
}

.sign-in { width: 100%; max-width: 24rem; margin-inline: auto }
.signed-out { visibility: hidden }
.sign-in-again { width: 26rem; border: 0; background: none; box-shadow: none }
.sign-in-again[open] { display: grid; gap: 1rem }
.sign-in-again > .row { order: -1 }
.sign-in-again::backdrop { background: var(--background) }
fieldset[name=code] { display: contents }
.pair { display: grid; grid-template-columns: 1fr 1fr; gap: 1rem; align-items: start }
.who::before {
  content: "";
  display: inline-block;
  width: .6em;
  height: .6em;
  margin-inline-end: .4em;
  border-radius: 50%;
  background: var(--trade);
}

/* Months of days to tap. */
.months {
  display: grid;
  grid-template-columns: repeat(auto-fit, minmax(min(18rem, 100%), 1fr));
  gap: 2rem;
}
.day {
  display: grid;
  place-items: center;
  width: 100%;
  height: 2.75rem;
  border-radius: 6px;
  opacity: 1;
}
.day:not(.free, .proposed, .booked, .old, .recorded) { box-shadow: inset 0 0 0 1px var(--border) }
.day:enabled:hover { outline: 2px solid var(--trade) }
.day.past:not(.booked, .old, .proposed, .recorded) {
  box-shadow: none;
  color: var(--muted-foreground);
  opacity: .55;
}
.day.today time { font-weight: 700; text-decoration: underline; text-underline-offset: .25em }

/* A day looks the same on every calendar, in the color of its contractor. */
:is(.mark, .day).free {
  background: color-mix(in srgb, var(--trade) 26%, var(--background));
  font-weight: 600;
}
:is(.mark, .day).proposed {
  border: 2px dashed var(--trade);
  background: color-mix(in srgb, var(--trade) 26%, var(--background));
}
:is(.mark, .day).booked { background: var(--trade); color: var(--background) }
:is(.mark, .day).old {
  border: 1px solid var(--muted-foreground);
  --stripe: color-mix(in srgb, var(--muted-foreground) 20%, var(--card));
  background: repeating-linear-gradient(135deg, var(--card) 0 3px, var(--stripe) 3px 5px);
}

/* A recorded day is a fact, so it's round and in ink, where plans are square and in color. */
:is(.mark, .day).recorded, .legend .mark.recorded {
  border-radius: 1rem;
  background: var(--foreground);
  color: var(--background);
}

.legend {
  display: flex;
  flex-wrap: wrap;
  gap: .4rem 1.25rem;
  color: var(--muted-foreground);
  font-size: .85rem;
}
.legend span { display: flex; gap: .4rem; align-items: center }
.legend .mark { width: 1rem; height: 1rem; border-radius: 4px }
