.top {
  display: flex;
  flex-wrap: wrap;
  gap: 0.5rem 1rem;
  align-items: center;
  padding: 0.625rem 1.25rem;
  background: var(--sign);
  color: #fff;
}

h1 { display: flex; gap: 0.5rem; align-items: center; margin: 0; font-size: 1.125rem }
h1 :global(svg) { width: 1.5rem; height: 1.5rem; color: var(--amber) }
main { min-width: 0; padding: 1rem 1.25rem 2rem }
