.crossing-list { max-height: max(14rem, 100dvh - 31rem); --background: var(--paper) }
.crossing-list :global(td), .crossing-list :global(th) { height: 2.1rem; padding-block: 0 }
.crossing-list :global(tr.lit) { --row-background: var(--lit) }

.swatches { display: flex; gap: 3px }
.swatches span { width: 0.75rem; height: 0.75rem; border-radius: 50%; background: var(--strand) }
