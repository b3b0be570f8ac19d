.zone { display: grid; gap: .35rem }
.zone :global(input) { width: 100% }
section button { justify-self: start; align-self: start }
