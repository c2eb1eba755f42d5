svg { height: auto; fill: none; stroke: var(--ink); stroke-linejoin: round }
