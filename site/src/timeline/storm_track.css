.storm { --vehicle: var(--storm); }

svg[viewBox] { position: absolute; width: 100%; height: 100%; pointer-events: none; }
polygon { fill: color-mix(in srgb, var(--storm) 22%, transparent); }

.closure {
  position: absolute;
  bottom: 0;
  width: 9px;
  height: 8px;
  translate: -50% 0;
  background: var(--closed);
  clip-path: polygon(50% 0, 100% 100%, 0 100%);
}

.keyframe {
  position: absolute;
  z-index: 1;
  top: 50%;
  width: 15px;
  height: 15px;
  min-height: 0;
  padding: 0;
  translate: -50% -50%;
  rotate: 45deg;
  cursor: ew-resize;
  touch-action: none;
  border: 2px solid var(--storm);
  border-radius: 3px;
  background: var(--background);
}

.keyframe[aria-pressed="true"] { background: var(--storm); }
