.briefing { width: min(62rem, 100vw - 1rem); max-width: none; }

header {
  display: flex;
  flex-wrap: wrap;
  align-items: start;
  justify-content: space-between;
  gap: 0.75rem;
}

h2 { margin: 0; font-size: 1.5rem; }
h3 { margin: 1rem 0 0.4rem; font-size: 1.1rem; break-after: avoid; }
h4 { margin: 0 0 0.3rem; font-size: 0.95rem; break-after: avoid; }
h5 { margin: 0 0 0.2rem; font-size: 0.85rem; break-after: avoid; }

.caution { margin: 0.4rem 0 0; }
.worse { margin-top: 0.9rem; }
.failures h5 { color: var(--destructive); }
.detours { margin-top: 0.4rem; }
section p { margin: 0; }
section .note { margin-top: 0.4rem; }

.storms {
  display: grid;
  grid-template-columns: repeat(auto-fit, minmax(min(22rem, 100%), 1fr));
  gap: 0.8rem 1.2rem;
}

/* A list of families has to be read in full, so cells wrap and aren't cut short. */
section :global(table) { table-layout: auto; }
section :global(td) { max-width: none; white-space: normal; }

/* A departure's time has the first line to itself, above what it depends on. */
.departures :global(td) { vertical-align: baseline; white-space: pre-line; }
.departures :global(td:nth-child(n + 3)) { font-size: 0.85rem; }
.departures :global(td:nth-child(n + 3))::first-line { font-size: 1rem; font-weight: 700; }

@media print {
  .buttons { display: none; }
  .briefing { width: auto; }
}
