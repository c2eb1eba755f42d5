.earlier { width: min(52rem, 100vw - 1.5rem); max-width: none }
header { display: flex; align-items: center; justify-content: space-between }
h2, p { margin: 0 }

ol { display: grid; grid-template-columns: repeat(auto-fill, minmax(8rem, 1fr)); gap: 0.6rem; margin: 0.8rem 0 0; padding: 0; list-style: none }

li button {
  display: grid;
  justify-items: center;
  width: 100%;
  padding: 0.4rem;
  border: 1px solid var(--border);
  border-radius: 10px;
  background: var(--paper);
  color: var(--muted-foreground);
  font-size: 0.8rem;
}

li button:hover { background: var(--lit); color: var(--ink) }
li :global(svg) { width: 100%; stroke-width: 12 }
