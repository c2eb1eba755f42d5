.notice > div {
  display: flex;
  align-items: center;
  gap: 0.7rem;
  min-height: 3.6rem;
  padding: 0.4rem 1rem;
  border: 1px solid color-mix(in srgb, var(--tone, var(--border)) 50%, var(--border));
  border-radius: 12px;
  --fill: color-mix(in srgb, var(--tone, var(--paper)) 14%, var(--paper));
  background: color-mix(in srgb, var(--fill) var(--cover, 100%), transparent);
}

.notice :global(svg) { flex: none; width: 1.25rem; height: 1.25rem; color: var(--tone, var(--muted-foreground)) }
p { flex: 1; margin: 0; line-height: 1.35 }

.changed { --tone: light-dark(#cc6a00, #ffb04d) }
.caught, .unreadable { --tone: var(--flaw) }
.same { --tone: light-dark(#2f8552, #6fcf97) }

/* A warning fits in three lines, and there's always room for those, so showing one moves nothing. */
@media (width < 30rem) {
  .notice > div { gap: 0.5rem; min-height: 4.5rem; padding-inline: 0.6rem; font-size: 0.875rem }
}

@media (width < 23rem) {
  .warning-line > :global(svg) { display: none }
}

/* The rest keeps a warning in view. It stays at the window's edge while its own place is out of view.
   It can't leave its parent's box, so where the page is one column, app.css makes that the whole column. */
.notice:has(.warning-line) {
  position: sticky;
  inset-block: 0.25rem;
  z-index: 10;
  container-type: scroll-state;
  pointer-events: none;
}

.warning-line button { pointer-events: auto }

/* At the bottom it lies over the sheet, so the rope shows through it and can be dragged. Elsewhere it may hide a button. */
.warning-line { --cover: 80% }

@container not scroll-state(stuck: bottom) {
  .warning-line { --cover: 100%; pointer-events: auto }
}

/* In one column, which app.css begins at this width, a toast could cover a warning. So the toasts keep to the other half of the window. */
@media (width < 62rem) {
  :global(.app:has(.warning-line) .toasts) { max-height: calc(50dvh - 4rem) !important; overflow-y: auto }
  :global(.app:has(.warning-line.low) .toasts) { --toasts-inset: 1rem 1rem auto auto }
}
