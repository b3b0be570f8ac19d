.grid {
  display: grid;
  grid-template-columns: repeat(7, minmax(0, 1fr));
  gap: 4px;
  margin-top: 1rem;
}
.grid > small { color: var(--muted-foreground); text-align: center }
.row { --gap: .25rem }

@media (max-width: 40rem) {
  .as-list { grid-template-columns: minmax(0, 1fr) }
  .as-list > :is(small, span) { display: none }
}
