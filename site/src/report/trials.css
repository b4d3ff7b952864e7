.trials { display: grid; grid-template-columns: 1fr 1fr; gap: 0.4rem; }

.trial {
  display: grid;
  gap: 0;
  justify-content: start;
  padding: 0.4rem 0.65rem;
  border: 1px solid var(--border);
  border-radius: var(--radius);
  background: var(--card);
  text-align: start;
}

.trial small { color: var(--muted-foreground); }
.trial[aria-pressed="true"] { border-color: var(--ring); box-shadow: 0 0 0 1px var(--ring); background: var(--selected); }
