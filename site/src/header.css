header {
  display: flex;
  flex-wrap: wrap;
  align-items: center;
  justify-content: space-between;
  gap: 0.5rem 1.25rem;
  padding: 0.55rem 1rem;
  border-bottom: 1px solid var(--border);
}

h1 { display: flex; align-items: center; gap: 0.5rem; margin: 0; font-size: 1.1rem; white-space: nowrap; }
h1 :global(svg) { color: var(--primary-text); }

.title, .actions { display: flex; align-items: center; gap: 0.35rem; }
