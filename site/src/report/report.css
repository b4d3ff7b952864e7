ol { margin: 0 -0.5rem; padding: 0; list-style: none; }
li { margin: 0; }

.departure {
  display: grid;
  grid-template-columns: minmax(0, 1fr) auto;
  align-items: baseline;
  gap: 0 0.5rem;
  width: 100%;
  padding: 0.3rem 0.5rem;
  text-align: start;
}

.departure b { font-size: 1.15rem; font-variant-numeric: tabular-nums; }
.departure small { grid-column: 1 / -1; color: var(--muted-foreground); font-weight: 400; }
.departure:hover { border-radius: var(--radius); background: var(--secondary); }

.tip {
  margin: 0;
  padding-top: 0.8rem;
  border-top: 1px solid var(--border);
  color: var(--muted-foreground);
  font-size: 0.92rem;
}
