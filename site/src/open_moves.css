.card { --gap: .25rem }
.move {
  display: grid;
  grid-template-columns: minmax(9rem, 1fr) 2fr minmax(18rem, auto);
  gap: .5rem 1rem;
  align-items: center;
}
.move > .row { --gap: .5rem; justify-content: end }
.what a { color: inherit; font-weight: 600; text-decoration: none }
.what small { display: block }
.when { display: flex; flex-wrap: wrap; gap: 0 .5rem; align-items: center }

@media (max-width: 48rem) {
  .move { grid-template-columns: 1fr }
  .move > .row { justify-content: start }
  .move > .row:empty { display: none }
}
