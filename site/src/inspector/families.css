.families { display: grid; gap: 0.25rem; }
h3 { margin: 0; font-size: 1rem; }

.families :global(ul) { gap: 0.2rem; }
.families :global(li) { padding: 0; gap: 0.2rem; border: none; background: none; box-shadow: none; }

.family {
  display: grid;
  flex: 1;
  grid-template-columns: minmax(0, 1fr) 3.5rem auto;
  align-items: center;
  gap: 0.3rem;
}

.family input { width: 100%; min-width: 0; }

.starts-in {
  display: flex;
  grid-column: 1 / 3;
  align-items: center;
  gap: 0.5rem;
  margin-bottom: 0.5rem;
  white-space: nowrap;
}

/* A shelter's long name mustn't widen the row. */
.starts-in select { flex: 1; width: 0; min-width: 0; }

.new { margin-top: 0.3rem; }
