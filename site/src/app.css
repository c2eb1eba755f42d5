.app {
  /* The paper is as large as it can be with the whole bench in the window. */
  --bench-width: max(38rem, (100dvh - 11.5rem) * 900 / 660);

  max-width: calc(var(--bench-width) + 36rem);
  margin-inline: auto;
  padding: 0 1rem 1rem;
}

header { display: flex; align-items: center; gap: 0.5rem; height: 3.75rem }
h1 { flex: 1; margin: 0; font-size: 1.4rem; line-height: 1.1 }

main {
  display: grid;
  grid-template-columns: 5.5rem minmax(0, var(--bench-width)) minmax(21.5rem, 1fr);
  gap: 1rem;
  align-items: start;
}

.bench { display: grid; grid-template-columns: 100%; gap: 0.5rem }

/* The readout's height changes during a drag. If that scrolled the page, the paper would move under the pointer. */
@media (width >= 62rem) {
  main > :global(:not(.bench)) { max-height: max(34rem, 100dvh - 4.75rem); overflow: hidden auto; scrollbar-width: thin }
}

@media (width < 62rem) {
  .app { max-width: 50rem; padding-inline: 0.6rem }
  h1 { font-size: 1.1rem }

  /* views/notice.css has a warning follow the window, which it can only do within its parent's box. So here that's the whole column.
     That sheet also moves the toasts at this same width. */
  main { display: flex; flex-direction: column; align-items: stretch; gap: 0.6rem }
  .bench { display: contents }

  /* Here the readout is below the paper, and if it shrank during a drag, the page would scroll back and move the paper.
     The paper ends within about 50rem of the page's top, so this height allows every scroll position that shows any of it. */
  .app.holding { min-height: calc(100dvh + 50rem) }
}
