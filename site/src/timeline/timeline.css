.timeline {
  --heads: 12rem;

  position: relative;
  display: grid;
  grid-template-columns: var(--heads) minmax(0, 1fr);
  padding: 0.5rem 1.75rem 0.6rem 0.75rem;
  user-select: none;
}

.transport { display: flex; align-items: center; gap: 0.6rem; padding-bottom: 0.3rem; }
.transport button { border-radius: 50%; }
#clock { font-size: 1.6rem; font-variant-numeric: tabular-nums; letter-spacing: -0.02em; }

#ruler { position: relative; }

#ruler span {
  position: absolute;
  top: 0;
  translate: -50% 0;
  font-size: 0.75rem;
  color: var(--muted-foreground);
}

/* The slider overhangs the ruler by half its thumb, so that the thumb's middle is on the minute. */
#ruler :global(input) {
  position: absolute;
  inset: 0 -9px;
  width: calc(100% + 18px);
  max-width: none;
  height: 100%;
  margin: 0;
  padding: 1rem 0 0;
  appearance: none;
  background: none;
  cursor: ew-resize;
}

#ruler :global(input)::-webkit-slider-runnable-track {
  height: 6px;
  border-radius: 3px;
  background: var(--accent);
}

#ruler :global(input)::-moz-range-track {
  height: 6px;
  border-radius: 3px;
  background: var(--accent);
}

#ruler :global(input)::-webkit-slider-thumb {
  appearance: none;
  width: 18px;
  height: 18px;
  margin-top: -6px;
  border: none;
  border-radius: 50%;
  background: var(--primary);
}

#ruler :global(input)::-moz-range-thumb {
  width: 18px;
  height: 18px;
  border: none;
  border-radius: 50%;
  background: var(--primary);
}

.playhead-lane {
  position: absolute;
  grid-column: 2;
  inset: 2.2rem 1.75rem 0.6rem 0;
  pointer-events: none;
}

.playhead {
  position: absolute;
  inset-block: 0;
  width: 2px;
  translate: -1px 0;
  background: var(--primary);
}

@media (width < 600px) {
  .timeline { --heads: 8rem; padding-inline: 0.5rem 1.3rem; }
  .playhead-lane { right: 1.3rem; }
  #clock { font-size: 1.3rem; }
  #ruler span:nth-child(even) { display: none; }
}
