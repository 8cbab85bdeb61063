.circle { margin: 0; min-width: 0; text-align: center; --half: var(--faded); }
svg { display: block; width: 100%; max-width: 22rem; margin: 0 auto; }

text { text-anchor: middle; dominant-baseline: central; fill: var(--cream); }

.upper { --half: var(--up); }
.lower { --half: var(--down); }

.dial { fill: var(--well); stroke: #94691f; stroke-width: 3; }
.sky { fill: var(--up); opacity: 0.12; }
.sea { fill: var(--down); opacity: 0.14; }
.peak { fill: var(--up); }
.hub { fill: var(--brass); }
.legend { font-size: 12px; font-weight: 700; letter-spacing: 0.16em; fill: var(--half); }

.petal { fill: var(--half); stroke: var(--well); }
.bead circle { fill: var(--tile); stroke: var(--half); stroke-width: 1.5; }
.bead text { font: 700 17px var(--font-heading); }
.marked .bead circle { fill: var(--brass); stroke: var(--brass); }
.marked .bead text { fill: var(--well); }
.ringed .bead circle { stroke: var(--brass); stroke-width: 4.5; }

.candidate circle { fill: none; stroke: var(--brass); stroke-dasharray: 3 3; }
.candidate text { font-weight: 700; fill: var(--brass); }

h3, p { margin: 0; }
h3 { font-size: 1rem; color: var(--brass); overflow-wrap: anywhere; }
.verdict { margin-block: 0.15rem; font: 600 1.35rem / 1.2 var(--font-heading); }

@media (max-width: 48rem) {
  .verdict { font-size: 1.1rem; }
  .bead text { font-size: 21px; }
  .legend { font-size: 16px; }
}
