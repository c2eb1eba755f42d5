details { margin: 0; padding: 0; border: 0 }
summary { padding: 0 }
summary h2 { display: inline }

textarea { width: 100%; min-height: 3.2rem; max-height: 6rem; margin-block: 0.6rem; font-family: var(--font-mono) }

[role="status"]:not(:empty) { margin-top: 0.6rem }
.answer { font-size: 0.9rem; line-height: 1.35; overflow-wrap: anywhere }
.refused strong { color: var(--flaw) }
