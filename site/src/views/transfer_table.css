.name { display: grid; gap: 2px; padding-block: 0.2rem; font-size: 0.8125rem }
.name + :global(.promise) { max-width: 16rem; padding-bottom: 0.3rem }
.chips { display: inline-flex; flex-wrap: wrap; gap: 2px; justify-content: end; min-width: 5.2rem; max-width: 10.5rem }

.wait-chip {
  min-width: 1.6rem;
  border-radius: 0.25rem;
  background: var(--muted);
  font-size: 0.75rem;
  line-height: 1.4rem;
  text-align: center;
}

.breaks { background: var(--loss); color: var(--plate); font-weight: 700 }
