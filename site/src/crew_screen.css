.member { --gap: .5rem; border-top: 4px solid var(--trade) }
.member > .row:first-child { align-items: start }
.contact, .contact-days {
  display: flex;
  gap: .5rem;
  align-items: center;
  color: var(--muted-foreground);
  overflow-wrap: anywhere;
}
.actions { --gap: .25rem; margin-top: auto; padding-top: .5rem }
