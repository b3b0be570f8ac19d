.top { align-items: start; justify-content: space-between; overflow-wrap: anywhere }
.picked { font-weight: 600 }
.outcome { max-width: none; padding-top: 1rem; border-top: 1px solid var(--border) }
.outcome :is(p, ul) { margin: 0; overflow-wrap: anywhere }

/* It's about as tall as an outcome, so that the page doesn't jump while the next one loads. */
.skeleton { height: 14rem }
