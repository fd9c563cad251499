.top {
  display: flex;
  flex-wrap: wrap;
  gap: 0.5rem 1rem;
  align-items: center;
  padding: 0.625rem 1.25rem;
  background: var(--sign);
  color: #fff;
}

h1 { display: flex; gap: 0.5rem; align-items: center; margin: 0 auto 0 0; font-size: 1.125rem }
h1 :global(svg) { width: 1.5rem; height: 1.5rem; color: var(--amber) }

/* While a search runs, the button fills from the left as its progress bar. */
.search {
  min-width: 11rem;
  border: 0;
  background: linear-gradient(to right, var(--amber) var(--progress), #fff0c2 var(--progress));
  color: var(--sign);
  font-weight: 700;
}

.search:hover:not(:disabled) { filter: brightness(1.08) }

main { display: grid; gap: 0.875rem; align-content: start; min-width: 0; padding: 1rem 1.25rem 2rem }
