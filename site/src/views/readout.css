.readout { border: 1px solid var(--border); border-radius: 12px; background: var(--paper) }
.readout > :global(section) { display: grid; grid-template-columns: 100%; gap: 0.6rem; padding: 0.9rem 1rem }
.readout > :global(section + section) { border-top: 1px solid var(--border) }
.readout :global(h2) { margin: 0; font-size: 1.05rem }
.readout :global(p) { margin: 0 }

dl, dd { margin: 0 }
dt { color: var(--muted-foreground); font-size: 0.8rem }

.figures { display: flex; justify-content: space-between; gap: 1rem }
.figures dd { display: flex; align-items: center; gap: 0.5rem; font: 1.9rem / 1.2 var(--font-heading); font-variant-numeric: lining-nums }

.tricolor {
  width: 1.2rem;
  height: 1.2rem;
  border-radius: 50%;
  background: conic-gradient(var(--blue) 120deg, var(--red) 0 240deg, var(--gold) 0);
}

.facts { display: grid; gap: 0.2rem }
.facts div { display: grid; grid-template-columns: 8rem 1fr; align-items: baseline }
.facts dd { font: 1.05rem / 1.35 var(--font-heading); font-variant-numeric: lining-nums }

/* A long one scrolls, so that the code stays in view. A shadow shows until its end is reached. */
.polynomial {
  max-height: 4.5lh;
  overflow-y: auto;
  scrollbar-width: thin;
  background:
    linear-gradient(var(--paper), var(--paper)) bottom / 100% 0.8rem no-repeat local,
    linear-gradient(transparent, var(--grid)) left 0 bottom 1px / 100% 0.7rem no-repeat;
}

.no-code h2 { color: var(--flaw) }
