.trip {
  --tone: var(--vehicle);

  position: absolute;
  inset-block: 3px;
  display: flex;
  align-items: center;
  gap: 0.25rem;
  min-height: 0;
  padding: 0 0.4rem;
  overflow: hidden;
  border: 1px solid var(--tone);
  border-radius: 6px;
  background: color-mix(in srgb, var(--tone) 12%, var(--background));
  color: var(--foreground);
  font-size: 0.78rem;
  white-space: nowrap;
  cursor: grab;
  touch-action: none;
}

.trip > *, .trip > :global(svg) { position: relative; }
.trip > :global(svg) { flex: none; width: 0.85rem; height: 0.85rem; color: var(--destructive); }

/* A name is at least as wide as its shortest form. If there's no room for that, it wraps past an
   empty first item to a second line, which is out of sight. */
.home { display: flex; flex: 1; flex-wrap: wrap; min-width: 0; height: 1lh; overflow: hidden; }
.home::before { content: ""; height: 1lh; }
.name { flex: 1; text-align: start; }

.name::before {
  content: attr(data-shortest);
  display: block;
  height: 0;
  padding-right: 1px;
  visibility: hidden;
}

.name > span { display: block; contain: inline-size; overflow: hidden; text-overflow: ellipsis; }

/* The darker part is the time that the vehicle is loaded. */
.trip > .carrying {
  position: absolute;
  inset: 0;
  background: color-mix(in srgb, var(--tone) 36%, var(--background));
}

.trip.failed { z-index: 1; --tone: var(--closed); }
.trip.idle { --tone: gray; border-style: dashed; }
.trip[aria-pressed="true"] { z-index: 1; box-shadow: 0 0 0 2px var(--foreground); }

@media (width < 600px) {
  .trip { justify-content: center; gap: 0; padding: 0 0.15rem; }
  .home { display: none; }
}
