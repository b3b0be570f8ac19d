.overdue { --gap: .25rem }

/* Three answers leave no room for the job beside them. */
@media (max-width: 48rem) {
  .overdue li > div { flex-basis: 100% }
}
