form { max-width: none }
.fields {
  display: grid;
  grid-template-columns: repeat(auto-fit, minmax(min(18rem, 100%), 1fr));
  gap: 1rem;
  align-items: start;
}
.last-line { display: flex; flex-wrap: wrap; gap: 1rem; align-items: end }
.last-line > :global(:first-child) { flex: 1 1 18rem }

/* It's as tall as a preview, so that the page doesn't jump while the next one loads. */
.skeleton { height: 32rem }
