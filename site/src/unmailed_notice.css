/* It stays in sight, since the change may have been made far down the page. */
.unmailed { position: sticky; top: 3.5rem; z-index: 5; max-height: 40dvh; overflow-y: auto }
.unmailed .stack { --gap: .5rem }
ul { display: flex; flex-wrap: wrap; gap: .25rem 1.5rem; margin: 0; padding: 0; list-style: none }
li { margin: 0; font-weight: 600 }
