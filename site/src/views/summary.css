.summary {
  display: grid;
  grid-template-columns: repeat(auto-fit, minmax(9.5rem, 1fr));
  gap: 0.75rem 1rem;
  margin: 0;
}

dt, .note { color: var(--muted-foreground); font-size: 0.8125rem }
dt { font-weight: 600 }
dd { margin: 0 }
.value { font-size: 1.7rem; line-height: 1.2; font-variant-numeric: tabular-nums; white-space: nowrap }
.value b { font-weight: 750; letter-spacing: -0.02em }
.value small { font-size: 0.875rem }
.value :global(.arrow) { width: 1rem; height: 1rem; margin-inline: 0.2rem; vertical-align: baseline }
.was { color: var(--muted-foreground); font-size: 1.1rem }

/* With promises there are six figures, and the later ones need less room. */
@media (width >= 78rem) {
  .summary:has(> :nth-child(6)) { grid-template-columns: repeat(6, auto) }
}

@media (width < 34rem) {
  .summary { grid-template-columns: repeat(6, 1fr); gap: 0.5rem }
  .figure { grid-column: span 2 }
  .figure:nth-child(-n + 2), .summary:has(> :nth-child(6)) .figure { grid-column: span 3 }
  .value { font-size: 1.3rem; white-space: normal }
  .was { font-size: 0.95rem }
  dt, .note { font-size: 0.75rem; line-height: 1.3 }
}
