.help { width: min(54rem, 100vw - 1rem); max-width: none; }

header { display: flex; align-items: center; justify-content: space-between; }
h2 { margin: 0; }
h3 { margin: 0.8rem 0 0.4rem; font-size: 1.05rem; }
ol, ul { display: grid; gap: 0.4rem; margin: 0; padding-left: 1.2rem; }
