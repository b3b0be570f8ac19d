.elsewhere {
  background: var(--border);
  color: var(--muted-foreground);
  text-decoration: line-through;
}

/* A proposal wants an answer, so it has a color that no contractor has, and a question mark. */
.months .proposed:not(.recorded), .legend .proposed {
  position: relative;
  border-color: #6b4e00;
  background: #ffd84a;
  color: #241a00;
}
.months .proposed:not(.recorded)::after {
  content: "?";
  position: absolute;
  top: -7px;
  right: -5px;
  width: 1rem;
  border-radius: 50%;
  background: #6b4e00;
  color: #fff;
  font: 700 .75rem/1rem var(--font-sans);
  text-align: center;
}
