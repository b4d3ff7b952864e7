.map { display: grid; grid-template-columns: auto minmax(0, 1fr); min-height: 0; }

.sea {
  position: relative;
  min-height: 0;
  overflow: hidden;
  background: var(--sea);
}

#map { width: 100%; height: 100%; overflow: visible; user-select: none; }
#map.sketching { cursor: crosshair; }
#map.sketching :global(.route) { pointer-events: none; }

#map-bounds { fill: transparent; }
.sketching #map-bounds { stroke: #ffffff55; stroke-dasharray: 4 6; }

.scale { opacity: 0.8; pointer-events: none; }
.scale path { fill: none; stroke: white; stroke-width: 1.5; }
.scale text { fill: white; font-size: 13px; text-anchor: middle; }

.pending { stroke: var(--picked); stroke-width: 5; stroke-linecap: round; pointer-events: none; }

.banner {
  position: absolute;
  top: 0.6rem;
  left: 50%;
  display: flex;
  align-items: center;
  gap: 0.7rem;
  width: max-content;
  max-width: calc(100% - 1rem);
  margin: 0;
  padding: 0.3rem 0.35rem 0.3rem 0.8rem;
  translate: -50% 0;
  border-radius: var(--radius);
  background: var(--popover);
  box-shadow: 0 2px 10px #0005;
  font-weight: 600;
  pointer-events: none;
}

.banner button { flex: none; pointer-events: auto; }

/* The zoom buttons go at the top, since the example's storm comes in at the bottom corner. */
.sea :global(:has(> [aria-label="Zoom in"])) {
  flex-direction: column;
  inset: 0.5rem 0.5rem auto auto;
}

@media (width < 900px) {
  .map { grid-template-columns: minmax(0, 1fr); }
  .sea { aspect-ratio: 3 / 2; }

  .banner {
    top: 0.3rem;
    left: 0.3rem;
    max-width: calc(100% - 3.5rem);
    translate: none;
    font-size: 0.8rem;
  }

  /* On a small map this would cover too much, so it waits until the keyboard reaches it. */
  .banner .for-keys:not(:focus) { position: absolute; opacity: 0; pointer-events: none; }
}
