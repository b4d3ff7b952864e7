.tools {
  display: flex;
  flex-direction: column;
  gap: 2px;
  padding: 0.4rem 0.3rem;
  overflow: auto;
  background: var(--sidebar);
}

button {
  display: grid;
  justify-items: center;
  gap: 0.15rem;
  padding: 0.5rem 0.2rem 0.4rem;
  border-radius: var(--radius);
  font-size: 0.74rem;
  text-align: center;
}

button :global(svg) { width: 1.35rem; height: 1.35rem; }
button:hover { background: var(--secondary); }
button[aria-pressed="true"] { background: var(--primary); color: var(--primary-foreground); }

@media (width < 900px) {
  .tools { flex-direction: row; padding: 0.25rem; }
  button { flex: auto; width: auto; padding-block: 0.3rem; }
}
