section.color-fields { row-gap: 0.4rem }
h2 { grid-area: 1 / 1; align-self: center }
button { grid-area: 1 / 1; justify-self: end }

/* A refusal takes the hint's place, so it's clear of a phone's keyboard and moves nothing from under a click. */
p { min-height: 2lh; font-size: 0.8rem; line-height: 1.35 }
strong { color: var(--flaw) }

.fields { display: grid; grid-template-columns: repeat(3, minmax(0, 1fr)); gap: 0.5rem }
label { gap: 0.25rem 0; margin: 0 }
.sample { height: 0.55rem; border-radius: 1rem; background: var(--strand) }
input { width: 100%; min-width: 0; padding-inline: 0; font-family: var(--font-mono); text-align: center }

@media (width < 22rem) {
  p { min-height: 3lh }
}
