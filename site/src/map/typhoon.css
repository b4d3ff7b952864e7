#typhoon, .ring { pointer-events: none; }

.ring circle {
  fill: none;
  stroke: #ffd9a0;
  stroke-width: 1.5;
  stroke-dasharray: 6 5;
}

.ring text {
  font-size: 13px;
  text-anchor: middle;
  fill: #ffe6bf;
  stroke: #232456;
  stroke-width: 3;
  stroke-linejoin: round;
  paint-order: stroke;
}
