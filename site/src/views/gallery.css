.gallery { display: grid; gap: 0.25rem }

button {
  display: grid;
  justify-items: center;
  gap: 0.1rem;
  padding: 0.3rem 0.2rem;
  border-radius: 10px;
  color: var(--muted-foreground);
  font-size: 0.75rem;
  white-space: nowrap;
  outline-offset: -2px;
}

button:hover { background: var(--paper); color: var(--ink) }
button :global(svg) { width: 4.1rem; stroke-width: 20 }

@media (width < 62rem) {
  .gallery { grid-auto-flow: column; overflow-x: auto }
  button :global(svg) { width: 3.4rem }
  button { padding-inline: 0.45rem }
}
