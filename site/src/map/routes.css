path { fill: none; stroke-linecap: round; }

.route { cursor: pointer; outline: none; }

/* The halo is there to be clicked even when it isn't seen. */
.halo { stroke: transparent; stroke-width: 22; }
.route:hover .halo { stroke: #ffffff40; }
.route:is(.traced, :focus-visible) .halo { stroke: var(--picked); stroke-opacity: 0.6; }

.casing { stroke: #5d5340; stroke-width: 9; }
.surface { stroke: #fffaf0; stroke-width: 5.5; }

.bridge .casing {
  stroke: light-dark(#5d5340, #d8c79b);
  stroke-width: 14;
  stroke-dasharray: 2.5 5;
  stroke-linecap: butt;
}

.bridge .surface { stroke: #ffe9b8; }

.crossing .casing { stroke: none; }
.crossing .surface { stroke: #e8fbff; stroke-width: 4; stroke-dasharray: 1 9; }

.route.closing .surface { stroke: var(--closing); }
.route.closed .surface { stroke: #ff6673; }

.sign text { font-size: 13px; font-weight: 700; text-anchor: middle; }
.closing .sign rect { fill: var(--closing); }
.closing .sign text { fill: #3a2600; }
.closed .sign rect { fill: var(--closed); }
.closed .sign text { fill: white; }

@media (width < 600px) {
  .sign > * { scale: 1.3; }
}
