.hint { margin: 0; font-size: 0.8125rem }
.route { margin: 0; padding: 0; list-style: none }
.route li { position: relative; margin: 0; padding-inline-start: 1.75rem }

/* These draw the line down the side, with a ring at each stop. */
.route li::before, .route li::after { position: absolute; content: "" }
.route li:not(:last-child)::before { inset: 1.1rem auto -1.1rem 0.4rem; width: 0.3rem; background: var(--line) }

.route li::after {
  inset: 0.6rem auto auto 0;
  box-sizing: border-box;
  width: 1.1rem;
  height: 1.1rem;
  border: 0.25rem solid var(--line);
  border-radius: 50%;
  background: var(--plate);
}

.stop { display: flex; gap: 0.25rem }
.stop button { flex: none }
.place { flex: 1; min-width: 0 }
.place :global(input) { width: 100%; font-weight: 600 }
.platform { width: 6rem }
.numbers { display: flex; flex-wrap: wrap; gap: 0.25rem 1rem; padding-top: 0.3rem; color: var(--muted-foreground); font-size: 0.8125rem }
.numbers span { display: flex; gap: 0.35rem; align-items: center }
.numbers input { width: 4rem; height: 1.75rem; min-height: 0; padding-block: 0; padding-inline: 0.4rem }
.runs { padding-block: 0.6rem; color: var(--foreground) }
.add { justify-self: start }
