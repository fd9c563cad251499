.first-steps { display: grid; gap: 0.75rem; justify-items: center; padding: 3rem 1rem }
.first-steps > :global(svg) { width: 3rem; height: 3rem; color: var(--muted-foreground) }
h2, ol { margin: 0 }
