.steps { padding: 0; list-style: none }
.steps .button { align-self: start; justify-self: start; margin-top: auto }
