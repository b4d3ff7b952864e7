.deadlines { min-height: calc(2.9rem + (var(--rows) - 2) * (1.25rem + 2px)); }

.flag {
  position: absolute;
  top: calc(1px + var(--row) * (1.25rem + 2px));
  display: flex;
  align-items: center;
  gap: 0.2rem;
  width: auto;
  min-height: 0;
  padding: 0 0.35rem;
  translate: -100% 0;
  border: solid var(--home);
  border-width: 0 2px 0 0;
  border-radius: 4px 0 0 4px;
  background: color-mix(in srgb, var(--home) 16%, var(--background));
  font-size: 0.75rem;
  line-height: 1.25rem;
  white-space: nowrap;
  overflow: hidden;
}

.flag.early { translate: none; border-width: 0 0 0 2px; border-radius: 0 4px 4px 0; }
.flag.bare { top: auto; bottom: -0.45rem; height: 0.5rem; padding: 0 3px; }

.name { overflow: hidden; text-overflow: ellipsis; }

.mark { display: flex; color: var(--destructive); }
.mark :global(svg) { width: 0.75rem; height: 0.75rem; stroke-width: 2.5; }

/* A bare pole's mark hangs below the rows of flags, and in front of other poles. */
.flag.bare:has(.mark) {
  z-index: 1;
  top: calc(var(--rows) * (1.25rem + 2px) - 1px);
  height: 0.75rem;
  padding: 0 1px;
}

/* The flags would cover each other, and the list just below has the same times. */
@media (width < 600px) {
  .deadlines.deadlines { display: none; }
}
