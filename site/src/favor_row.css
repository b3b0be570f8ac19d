.favor { --gap: .5rem 1rem; max-width: none }
.favor span { flex: 1 1 16rem }
.favor button { background: var(--jump); color: var(--background) }
