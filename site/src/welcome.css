.welcome {
  display: grid;
  grid-template-columns: repeat(auto-fit, minmax(min(22rem, 100%), 1fr));
  gap: 3rem;
  align-items: center;
  max-width: 66rem;
  min-height: 100dvh;
  margin-inline: auto;
  padding: 2rem 1.25rem;
}

.name {
  display: flex;
  gap: .5rem;
  align-items: center;
  font-weight: 600;
  color: var(--primary-text);
}
h1 { font-size: clamp(2rem, 5vw, 3rem); line-height: 1.1 }
h1 + p { font-size: 1.1rem }

svg[role=img] { width: 100%; overflow: visible }
text { font-size: 14px; fill: var(--foreground) }
text.jump { font-weight: 700; fill: var(--jump) }
line { stroke: var(--muted-foreground); stroke-dasharray: 2 4 }
rect { fill: var(--trade) }
rect.was { fill: none; stroke: var(--muted-foreground) }
