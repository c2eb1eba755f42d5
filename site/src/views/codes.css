header { display: flex; align-items: center; gap: 1rem }
header button { margin-inline-start: auto }

.panel { display: grid; gap: 0.4rem; margin: 0; padding: 0 }

code {
  display: block;
  min-height: 2.6rem;
  padding: 0.5rem 0.6rem;
  border-radius: 8px;
  background: var(--desk);
  font-size: 0.95rem;
  line-height: 1.7;
}

span { padding: 0.15em; border-radius: 4px; white-space: nowrap }
.lit { background: var(--lit) }
p { color: var(--muted-foreground); font-size: 0.8rem; line-height: 1.4 }
