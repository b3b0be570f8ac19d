.zone { display: grid; gap: .35rem }
.zone :global(input) { width: 100% }
.deleting { margin-top: 2rem }
.deleting button { justify-self: start; align-self: start }
