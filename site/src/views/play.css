.beside { display: grid; gap: 0.7rem; align-content: start; }
.under { display: grid; gap: 1rem; align-content: start; }

header, .motor, .specials { display: flex; flex-wrap: wrap; align-items: center; gap: 0.5rem; }
header { justify-content: space-between; }

.onward { margin-left: auto; }
.motor label { flex: 1 0 17rem; gap: 0; margin-right: 1rem; }

#odometer { font: italic 1.15rem / 1.2 var(--font-heading); color: var(--brass); }

@media (max-width: 48rem) {
  #odometer { min-height: 2.4em; font-size: 0.95rem; }
  header button, .motor button { flex: auto; }
  .motor label { flex-basis: 100%; margin: 0; }
  .motor :global(svg) { display: none; }
}
