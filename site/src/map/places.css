.place { color: white; }

.neighborhood, .shelter { stroke: white; stroke-width: 2.5; }
.neighborhood { fill: var(--home); }
.emptied { fill: #66727a; }
.shelter { fill: var(--safe); }
.shelter.waiting { fill: var(--waiting); stroke-dasharray: 7 5; }
.junction { fill: #fffaf0; stroke: #5d5340; stroke-width: 2.5; }

text { text-anchor: middle; }

.count { font-size: 16px; font-weight: 700; fill: white; }

.name {
  font-size: 16px;
  font-weight: 700;
  fill: white;
  stroke: var(--map-ink);
  stroke-width: 4;
  stroke-linejoin: round;
  paint-order: stroke;
}

.name.minor { font-size: 13px; font-weight: 500; stroke-width: 3; }

.deadline text { font-size: 13px; font-weight: 700; fill: var(--map-ink); }
.deadline.calm rect { fill: white; }
.deadline.soon rect { fill: var(--closing); }
.deadline.missed rect { fill: var(--closed); }
.deadline.missed text { fill: white; }

.mark { color: #a3121f; }
.mark :global(svg) { stroke-width: 2.5; }
.missed .mark { color: white; }

.place { cursor: pointer; outline: none; touch-action: none; }

.place:is([aria-pressed="true"], :focus-visible) .marker > :first-child {
  stroke: var(--picked);
  stroke-width: 5;
}

@media (width < 600px) {
  .marker { scale: 1.4; }
}
