nav {
  display: flex;
  gap: 1.5rem;
  margin-top: -.25rem;
  overflow-x: auto;
  border-bottom: 1px solid var(--border);
}
nav a {
  padding-block: .6rem;
  border-bottom: 2px solid transparent;
  color: var(--muted-foreground);
  font-weight: 500;
  text-decoration: none;
  white-space: nowrap;
}
nav a:hover { color: var(--foreground) }
nav a[aria-current] { border-color: var(--primary); color: var(--foreground) }

@media (max-width: 40rem) { nav { gap: 1rem } }
