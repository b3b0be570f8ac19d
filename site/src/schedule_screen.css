.steps { padding: 0; list-style: none }
.steps .button { align-self: start; justify-self: start; margin-top: auto }
.stats { margin-block: 1.25rem }
.stats > :global(div) { padding-top: 0; border-top: 0 }
