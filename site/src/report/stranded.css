p { margin: 0; }
ul { display: grid; gap: 0.35rem; margin: 0; padding: 0; list-style: none; }

li {
  display: grid;
  grid-template-columns: 2.2rem minmax(0, 1fr);
  margin: 0;
  padding: 0.4rem 0.6rem;
  border-radius: var(--radius);
  background: var(--destructive-soft);
  break-inside: avoid;
}

b { grid-row: span 2; align-self: center; color: var(--destructive); font-size: 1.15rem; }
span { font-size: 0.92rem; font-weight: 600; }
