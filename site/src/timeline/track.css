.track {
  display: grid;
  grid-column: 1 / -1;
  grid-template-columns: subgrid;
  min-height: 2.25rem;
  border-top: 1px solid var(--border);
}

.head { display: flex; align-items: center; justify-content: space-between; padding-right: 0.9rem; }

/* There's a line for each of the drill's eight hours. */
.lane {
  position: relative;
  background: linear-gradient(to right, var(--border) 1px, transparent 1px) 0 0 / 12.5% 100%;
  box-shadow: 1px 0 var(--border);
}

.head :global(.track-label) {
  display: flex;
  align-items: center;
  gap: 0.35rem;
  width: auto;
  font-weight: 600;
  white-space: nowrap;
}

.head :global(.track-label svg) {
  width: 1.1rem;
  height: 1.1rem;
  color: color-mix(in srgb, var(--vehicle, var(--home)), var(--foreground) 25%);
}

.head :global(small) { font-weight: 400; color: var(--muted-foreground); }

@media (width < 600px) {
  .head :global(small) { display: none; }
}
