.vehicle { color: white; pointer-events: none; }
.gliding { transition: translate 50ms linear; }

rect { fill: var(--vehicle); stroke: white; stroke-width: 2; }
.stuck rect { fill: var(--closed); }

text { fill: white; font-size: 14px; font-weight: 700; text-anchor: middle; }
