.pole {
  display: block;
  width: 100%;
  overflow: visible;
  cursor: grab;
  touch-action: none;
  user-select: none;
  -webkit-user-select: none;
}

.held { cursor: grabbing; }

.halo, .bulb { opacity: 0; pointer-events: none; transition: opacity 0.12s; }
.lit .halo, .lit .bulb { opacity: 1; }

.fittings { stroke: #2b1d08; stroke-opacity: 0.6; }

.engraving {
  font: 700 22px var(--font-heading);
  fill: #5e4213;
  text-anchor: middle;
  text-rendering: geometricPrecision;
}

.front { fill: #1d1303; }
