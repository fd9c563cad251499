.advice {
  display: flex;
  flex-wrap: wrap;
  gap: 0.375rem 1rem;
  align-items: center;
  justify-content: space-between;
  min-height: 2.75rem;
  padding: 0.3rem 0.75rem;
  border-inline-start: 4px solid var(--amber);
  border-radius: var(--radius);
  background: var(--card);
  font-size: 0.875rem;
}

p { margin: 0; overflow-wrap: anywhere }
button { max-width: 100%; height: auto; min-height: 1.9rem; white-space: normal }
.broken { font-weight: 600 }
.broken + p { margin-inline-end: auto }
