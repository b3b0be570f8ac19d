.invitation { border-color: var(--primary) }
.build-card { color: inherit; text-decoration: none }
.build-card:hover { border-color: var(--primary) }
.build-card { --gap: .5rem }
.build-card .badge { align-self: start; justify-self: start }
.outlook { margin-top: auto; font-weight: 600 }
progress { width: 100% }
.build-card h3 { font-family: var(--font-heading); font-size: 1.4rem; overflow-wrap: anywhere }
.new-build { align-content: center; border-style: dashed; background: none }
