#inspector {
  display: grid;
  gap: 0.75rem;
  padding-top: 0.9rem;
  border-top: 1px solid var(--border);
}

#inspector header {
  display: flex;
  align-items: center;
  justify-content: space-between;
  gap: 0.5rem;
}

#inspector header h2 { margin: 0; }
#inspector :global(p) { margin: 0; overflow-wrap: anywhere; }

#inspector :global(.pair) {
  display: grid;
  grid-template-columns: 1fr 1fr;
  align-items: start;
  gap: 0.6rem;
}

#inspector :global(label:not(:has([type="checkbox"]))) { grid-template-columns: minmax(0, 1fr); }

.remove { justify-self: start; color: var(--destructive); }

.slider { gap: 0; }
.slider span { display: flex; justify-content: space-between; gap: 0.5rem; }
.slider b { font-variant-numeric: tabular-nums; }
.slider :global(input) { width: 100%; min-width: 0; }

/* The form goes first, to be as near as it can to the map and the timeline above it. */
@media (width < 900px) {
  #inspector { order: -1; padding-top: 0; border-top: none; }
}
