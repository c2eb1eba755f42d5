.crossing-list { max-height: 40rem; --row-background: var(--paper) }
.crossing-list :global(thead th) { background: var(--paper) }
.crossing-list :global(tr) { --row-background: var(--paper) }
.crossing-list :global(td), .crossing-list :global(th) { height: 2.1rem; padding: 0 0.3rem; text-align: start }
.crossing-list :global(tr.lit) { --row-background: var(--lit) }

.swatches { display: flex; gap: 3px }
.swatches span { width: 0.75rem; height: 0.75rem; border-radius: 50%; background: var(--strand) }
