#story { margin: 0; padding-left: 1.1rem; color: var(--muted-foreground); }
.wait { grid-column: 1 / -1; }
