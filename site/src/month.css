.grid { display: grid; grid-template-columns: repeat(7, minmax(0, 1fr)); gap: 4px; margin-top: .5rem }
.grid > small { color: var(--muted-foreground); text-align: center }
.row { --gap: .25rem }
