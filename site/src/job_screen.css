.facts { display: grid; grid-template-columns: max-content 1fr; gap: .6rem 2rem }
.facts dt { color: var(--muted-foreground) }
.facts dd { margin: 0; overflow-wrap: anywhere }
.note { white-space: pre-line }
