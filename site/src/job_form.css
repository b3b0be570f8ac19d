.links { --gap: .4rem }
.wait { color: var(--muted-foreground) }
.wait input { flex: none; width: 4rem; text-align: center }
