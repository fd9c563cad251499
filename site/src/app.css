main { display: grid; gap: 0.875rem; align-content: start; min-width: 0; padding: 1rem 1.25rem 2rem }
