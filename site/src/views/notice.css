.notice > div {
  display: flex;
  align-items: center;
  gap: 0.7rem;
  min-height: 3.6rem;
  padding: 0.4rem 1rem;
  border: 1px solid color-mix(in srgb, var(--tone, var(--border)) 50%, var(--border));
  border-radius: 12px;
  background: color-mix(in srgb, var(--tone, var(--paper)) 14%, var(--paper));
}

.notice :global(svg) { flex: none; width: 1.25rem; height: 1.25rem; color: var(--tone, var(--muted-foreground)) }
p { flex: 1; margin: 0; line-height: 1.35 }

.changed { --tone: light-dark(#cc6a00, #ffb04d) }
.unreadable { --tone: var(--flaw) }
.same { --tone: light-dark(#2f8552, #6fcf97) }
