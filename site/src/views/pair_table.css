/* A long name is cut short, so that all four columns fit on a phone. */
.pair-table :global(table) { width: 100%; table-layout: fixed; }
.pair-table :global(:is(th, td)) { min-width: 0; padding-inline: 0.3rem; background: none; }
.pair-table :global(th) { overflow: hidden; text-overflow: ellipsis; }
.pair-table :global(th:first-child) { width: 7.2rem; }

/* The table's own shadows widen the light on a row, and these rows aren't lit. */
.pair-table :global(td) { white-space: normal; box-shadow: none; }

.pair { width: 6.4rem; justify-content: start; white-space: nowrap; }

.up, .down { font-weight: 600; white-space: nowrap; }
.up { color: var(--up); }
.down { color: var(--down); }

/* On a phone the buttons and the text shrink, so that every answer and verdict is whole. */
@media (max-width: 30rem) {
  .pair-table :global(:is(th, td)) { padding-inline: 0.2rem; }
  .pair-table :global(td) { font-size: clamp(0.8125rem, 4vw, 1rem); }
  .pair-table :global(th:first-child) { width: 5.9rem; }
  .pair-table :global(th:last-child) { width: 27%; }
  .pair { width: 100%; gap: 0.2rem; padding-inline: 0.35rem; }
}
