.path { fill: none; stroke: #cfcbff; stroke-width: 2; stroke-opacity: 0.75; pointer-events: none; }

.grip { color: white; cursor: move; outline: none; touch-action: none; }
.reach { fill: transparent; }
.grip:is(:hover, :focus-visible) .reach { stroke: var(--picked); stroke-width: 3; }

.waypoint, .knob { fill: #352e8a; stroke: white; stroke-width: 2; }

text {
  font-size: 13px;
  text-anchor: middle;
  fill: white;
  stroke: #232456;
  stroke-width: 3;
  paint-order: stroke;
}
