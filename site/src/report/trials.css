.trials { display: grid; grid-template-columns: 1fr 1fr; gap: 0.4rem; }

.trial {
  display: grid;
  gap: 0;
  justify-content: start;
  padding: 0.4rem 0.65rem;
  border: 1px solid var(--border);
  border-radius: var(--radius);
  background: var(--card);
  text-align: start;
}

.trial small { color: var(--muted-foreground); }

.trial[aria-pressed="true"] {
  border-color: var(--ring);
  box-shadow: 0 0 0 1px var(--ring);
  background: var(--selected);
}

details { margin-top: 0.4rem; padding: 0; border: none; font-size: 0.92rem; }

summary {
  width: fit-content;
  padding: 0.15rem 0;
  color: var(--muted-foreground);
  font-weight: 400;
}

.margins { display: grid; grid-template-columns: 1fr 1fr; gap: 1rem; }
