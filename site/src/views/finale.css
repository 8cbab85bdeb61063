.fanfare, .results { display: grid; grid-template-columns: minmax(0, 1fr); gap: 0.6rem; align-content: start; }
.fanfare { justify-items: center; text-align: center; overflow-wrap: anywhere; }
.fanfare > * { margin: 0; }

h2 { font-size: clamp(1.7rem, 4vw, 2.75rem); outline: none; scroll-margin-top: 9rem; }
em { color: var(--brass); text-shadow: 0 0 1.5rem #ffd98a80; white-space: nowrap; }

/* Each pair is a card with both answers on it, and the cards turn over one by one. */
.cards { display: grid; grid-template-columns: repeat(12, minmax(0, 1fr)); gap: 0.3rem; width: min(100%, 40rem); }

.turned {
  display: flex;
  justify-content: center;
  padding: 0.6rem 0;
  color: var(--faded);
  background: var(--secondary);
  border-radius: 6px;
}

.different { color: var(--well); background: var(--brass); box-shadow: 0 0 1rem #ffd98a55; }

.results { justify-self: center; width: min(100%, 40rem); }
.results :global(td) { height: auto; padding-block: 0.2rem; }
.results :global(tr:has(mark) td) { background: #e2b8661f; }
.results .row { justify-content: center; }
mark { padding: 0; font-weight: 600; color: var(--brass); background: none; }

@media (prefers-reduced-motion: no-preference) {
  h2 { animation: swell 0.7s ease-out; }
  .turned { animation: turn-over 0.45s ease-in-out backwards; }
  .results { animation: rise 1.2s ease-out; }
}

@keyframes swell { from { scale: 0.6; opacity: 0; } }
@keyframes rise { from { opacity: 0; } }

@keyframes turn-over {
  from, 50% { color: transparent; background: var(--line); box-shadow: none; }
  50% { scale: 0 1; }
}

@media (max-width: 48rem) {
  .cards { grid-template-columns: repeat(6, minmax(0, 1fr)); }
}
