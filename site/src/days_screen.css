.elsewhere {
  background: var(--border);
  color: var(--muted-foreground);
  text-decoration: line-through;
}
