.app {
  /* The paper is as large as it can be with the whole bench in the window. */
  --bench-width: max(38rem, (100dvh - 12.5rem) * 900 / 660);

  max-width: calc(var(--bench-width) + 36rem);
  margin-inline: auto;
  padding: 0 1rem 1rem;
}

header { display: flex; align-items: center; gap: 0.5rem; height: 3.75rem }
h1 { flex: 1; margin: 0; font-size: 1.4rem; line-height: 1.1 }

main {
  display: grid;
  grid-template-columns: 5.5rem minmax(0, var(--bench-width)) minmax(21rem, 1fr);
  gap: 1rem;
  align-items: start;
}

.bench { position: sticky; top: 0.5rem; display: grid; grid-template-columns: 100%; gap: 0.5rem }

@media (width < 62rem) {
  .app { max-width: 50rem; padding-inline: 0.6rem }
  h1 { font-size: 1.1rem }
  main { grid-template-columns: 100%; gap: 0.6rem }
  .bench { position: static }
}
