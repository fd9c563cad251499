.editor { width: 42rem; max-width: calc(100vw - 1rem) }
.colors { display: flex; flex-wrap: wrap; gap: 0.5rem }

.colors input {
  width: 1.5rem;
  height: 1.5rem;
  margin: 0;
  border: 0;
  background: var(--line);
  appearance: none;
  border-radius: 50%;
}

.colors input:checked { box-shadow: 0 0 0 2px var(--plate), 0 0 0 4px var(--line) }
.needs { margin: 0; font-size: 0.875rem }
