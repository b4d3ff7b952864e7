header {
  display: flex;
  flex-wrap: wrap;
  align-items: center;
  justify-content: space-between;
  gap: 0.5rem 1.25rem;
  padding: 0.55rem 1rem;
  border-bottom: 1px solid var(--border);
}

h1 {
  display: flex;
  align-items: center;
  gap: 0.5rem;
  margin: 0;
  font-size: 1.1rem;
  white-space: nowrap;
}

h1 :global(svg) { color: var(--primary-text); }

.title, .actions { display: flex; align-items: center; gap: 0.35rem; }

@media (width < 1180px) {
  h1 span { position: absolute; clip-path: inset(50%); width: 1px; overflow: hidden; }
}

@media (width < 900px) {
  header { gap: 0.4rem; padding-inline: 0.6rem; }
  header :global(.roll-call) { order: 1; width: 100%; }
}

@media (width < 600px) {
  .actions { gap: 0.15rem; }
  .actions span { position: absolute; clip-path: inset(50%); width: 1px; overflow: hidden; }
}
