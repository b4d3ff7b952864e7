@import "stet/look";

@palette { color: #14698c }

:root {
  --font-size: 14px;
  --spacing: 3.5px;

  --sea: light-dark(#1d6488, #0c2c44);
  --map-ink: #14303f;
  --home: #b4531d;
  --waiting: #a83279;
  --safe: #157a4b;
  --picked: #5ff2ff;
  --storm: light-dark(#4b44a8, #a9a3ff);
  --closing: #ffc145;
  --closed: #d62839;
}

.truck { --vehicle: #7a4bc2; }
.first_boat { --vehicle: #1f5fd0; }
.second_boat { --vehicle: #087f8c; }

.editor {
  display: grid;
  grid-template-rows: auto minmax(0, 1fr) auto;
  grid-template-columns: minmax(0, 1fr) clamp(21rem, 28vw, 25rem);
  height: 100dvh;
  min-height: 40rem;
}

.editor > header { grid-column: 1 / -1; }
.editor > section { grid-column: 1; }

.editor > aside {
  display: grid;
  grid-area: 2 / 2 / 4;
  align-content: start;
  gap: 1.1rem;
  padding: 0.9rem 1rem;
  overflow-y: auto;
  border-left: 1px solid var(--border);
  background: var(--sidebar);
}

.editor > aside h2 { margin: 0 0 0.45rem; font-size: 1rem; }

/* In a narrow window the side panel goes under the timeline, and the page scrolls. */
@media (width < 900px) {
  .editor { display: block; height: auto; }
  .editor > aside { min-height: 24rem; border-left: none; border-top: 1px solid var(--border); }
}
