.app { display: grid; grid-template: auto 1fr / 20rem minmax(0, 1fr); min-height: 100dvh }
.app > :global(header) { grid-column: 1 / -1 }

/* Rows that could shrink would be squeezed to their min-height once the window is full. */
main {
  display: grid;
  grid-auto-rows: max-content;
  grid-template-columns: minmax(0, 1fr);
  gap: 0.75rem;
  align-content: start;
  padding-inline: 1.25rem;
}

aside {
  display: grid;
  grid-area: 2 / 1;
  grid-template-columns: minmax(0, 1fr);
  gap: 1rem;
  align-content: start;
  padding-inline: 1rem;
  border-inline-end: 1px solid var(--border);
  background: var(--card);
}

/* views/steady.stet sets these two, to keep what's being pressed where it is. */
main, aside { padding-block: calc(0.875rem + var(--room-above, 0px)) 2rem }
:is(main, aside)::after { content: ""; position: absolute; top: 0; width: 1px; height: var(--least-depth, 0); visibility: hidden }

aside :global(h2) { margin: 0 0 0.4rem; font-size: 0.95rem }
.card { padding: 0.875rem; font-size: 0.875rem }
.sheet-panel { padding: 0 }
.views { min-height: 2.4rem; display: flex; flex-wrap: wrap; gap: 0.5rem; align-items: center; justify-content: space-between }

@media (width < 56rem) {
  .app { grid-template: auto auto 1fr / minmax(0, 1fr) }
  main { padding-inline: 0.75rem }
  aside { grid-area: auto; border: 0 }
}

/* On a wide screen, the search button and the lines stay in reach while the hubs scroll. */
@media screen and (width >= 56rem) {
  .app { height: 100dvh; grid-template-rows: auto minmax(0, 1fr) }
  main, aside { position: relative; overflow-y: auto; scrollbar-gutter: stable }
}
