.spectrum {
  display: block;
  width: 100%;
  height: clamp(9rem, 100vh - 34.5rem, 26rem);
  background: var(--well);
  border: 1px solid var(--line);
  border-radius: var(--radius);
}

stop { stop-color: var(--well); }
text { font-size: 0.75rem; fill: var(--faded); }

.stroke, .levels { fill: none; stroke: var(--voice); stroke-width: 2; }
.stroke { stroke-linejoin: round; vector-effect: non-scaling-stroke; }
.silent .stroke, .silent .levels { stroke-opacity: 0.55; }
.bell { fill: var(--tile); stroke: var(--line); vector-effect: non-scaling-stroke; }

@media (max-width: 48rem) {
  .spectrum { height: 8.5rem; }
  .stroke, .levels { stroke-width: 1.25; }
  text { display: none; }
}
