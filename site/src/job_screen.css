.facts { display: grid; grid-template-columns: max-content 1fr; gap: .6rem 2rem }
.facts dt { color: var(--muted-foreground) }
.facts dd { margin: 0; overflow-wrap: anywhere }
.note { white-space: pre-line }
.heading { flex: 1 1 14rem }
.heading h2 { font-size: 1.35rem; overflow-wrap: anywhere }
