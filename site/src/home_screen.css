.invitation { border-color: var(--primary) }
.build-card { color: inherit; text-decoration: none }
.build-card:hover { border-color: var(--primary) }
