.roll-call { display: grid; gap: 0.2rem; width: var(--width, 20rem); font-size: 0.85rem; }
.roll-call:has([data-kind="waiting"]) { --width: 24rem; }

[data-kind="home"] { --tone: var(--home); }
[data-kind="aboard"] { --tone: #4a7fe0; }
[data-kind="waiting"] { --tone: var(--waiting); }
[data-kind="safe"] { --tone: var(--safe); }

ul { display: flex; justify-content: space-between; margin: 0; padding: 0; list-style: none; }
li { margin: 0; font-variant-numeric: tabular-nums; white-space: nowrap; }

li::before {
  content: "";
  display: inline-block;
  width: 0.55rem;
  height: 0.55rem;
  margin-right: 0.3rem;
  border-radius: 50%;
  background: var(--tone);
}

.bar {
  display: flex;
  height: 6px;
  overflow: hidden;
  border-radius: 3px;
  background: var(--accent);
}

.bar span { background: var(--tone); transition: flex-grow 200ms; }
