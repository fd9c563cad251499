.top {
  display: flex;
  flex-wrap: wrap;
  gap: 0.5rem 1rem;
  align-items: center;
  padding: 0.625rem 1.25rem;
  background: var(--sign);
  color: #fff;
}

h1 { display: flex; gap: 0.5rem; align-items: center; margin: 0; font-size: 1.125rem }
h1 :global(svg) { width: 1.5rem; height: 1.5rem; color: var(--amber) }

/* While a search runs, the button fills from the left as its progress bar. */
.search {
  min-width: 11rem;
  border: 0;
  background: linear-gradient(to right, var(--amber) var(--progress), #fff0c2 var(--progress));
  color: var(--sign);
  font-weight: 700;
}

.search:hover:not(:disabled) { filter: brightness(1.08) }

.network-name { flex: 1 1 9rem; width: auto; min-width: 0; max-width: 24rem; border-color: transparent; background: none; color: #dfe7f5; text-overflow: ellipsis }
.network-name::placeholder { color: #9fb0cc }
.network-name:hover { border-color: #5a6b88 }
.top :global(:focus-visible) { outline-color: var(--amber) }
.tools { margin-inline-start: auto; display: flex; gap: 0.125rem }
.tools > :global(button) { color: #dfe7f5 }
.tools > :global(button:hover:not(:disabled)), .tools > :global([aria-expanded="true"]) { background: rgb(255 255 255 / 0.14); color: #fff }

@media (width < 48rem) {
  .top { display: grid; grid-template-columns: minmax(0, 1fr) auto; gap: 0.25rem 0.5rem; padding-inline: 0.75rem }
  h1 { font-size: 1rem; line-height: 1.15 }
  h1 :global(svg) { display: none }
  .network-name { padding-inline: 0; font-size: 0.875rem }
  .search { grid-area: 1 / 2; justify-self: end }
}

@media print {
  .tools, .search { display: none }
}
