.hubs {
  display: grid;
  grid-template-columns: repeat(auto-fit, minmax(min(17.5rem, 100%), 1fr));
  gap: 0.875rem;
}

.hub {
  display: flex;
  flex-direction: column;
  gap: 0.5rem;
  min-width: 0;
  padding: 0.875rem;
}

/* A large network has dozens of clocks, and a search turns them all. Only those in view are painted. */
.hub:nth-child(n + 7) { content-visibility: auto; contain-intrinsic-block-size: auto 44rem }

header { display: flex; flex-wrap: wrap; gap: 0.2rem; align-items: center; font-size: 0.75rem }

.story {
  display: grid;
  grid-template-columns: auto 1fr;
  gap: 0.25rem 0.75rem;
  align-items: baseline;
  margin: 0;
  font-size: 0.875rem;
}

.story dt { color: var(--muted-foreground) }
.story dd { margin: 0; font-weight: 600; font-variant-numeric: tabular-nums; word-spacing: 0.15em }
.ending { display: flex; gap: 0.25rem; align-items: start; justify-content: space-between }
.ending button { flex: none }
.add { align-self: start; margin-top: auto }
.moral { min-height: 2.8em; margin: 0; font-size: 0.875rem; line-height: 1.4 }

.transfers { margin: 0 -0.375rem; padding: 0.375rem 0 0; border-top: 1px solid var(--border); list-style: none }

.transfer {
  display: flex;
  gap: 0.5rem;
  align-items: center;
  width: 100%;
  padding: 0.3rem 0.375rem;
  border-radius: var(--radius);
  font-size: 0.8125rem;
  text-align: start;
}

.transfer:has(:global(.promise)) { flex-wrap: wrap; row-gap: 0.125rem }
.transfer :global(.promise) { flex-basis: 100% }
.transfer:hover { background: var(--muted) }
.transfer[aria-pressed="true"] { background: var(--chosen) }
.pair { display: flex; flex: none; gap: 0.125rem; align-items: center }
.ends { display: grid; flex: 1; min-width: 0; line-height: 1.25 }
.ends > * { overflow-wrap: anywhere; white-space: normal }
.ends small { font-size: 0.75rem; color: var(--muted-foreground) }
.minutes { display: grid; flex: none; min-width: 3.6rem; line-height: 1.25; font-variant-numeric: tabular-nums; text-align: end }

.key {
  display: flex;
  flex-wrap: wrap;
  gap: 0.25rem 1rem;
  margin: 0 0 0.625rem;
  padding: 0;
  color: var(--muted-foreground);
  font-size: 0.8125rem;
}

.key li { display: flex; gap: 0.375rem; align-items: center; margin: 0 }
.dot { width: 0.75rem; height: 0.75rem; border-radius: 1rem; background: currentColor }
.dot.hollow { border: 3px solid; background: none }
.dot.held { width: 1.5rem }
.dashes { width: 1.5rem; border-top: 2px dotted }
.swatch { width: 1.25rem; height: 0.875rem; border-radius: 3px }
.walk { background: var(--walk) }
.wait { background: var(--wait) }
