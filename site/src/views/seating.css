.sides { display: grid; grid-template-columns: repeat(2, minmax(0, 1fr)); gap: 0.75rem; }
.side { display: grid; grid-template: 1fr auto / minmax(0, 1fr); gap: 0.5rem; }
.side select { width: 100%; min-width: 0; }
.swap { display: flex; margin: 0.5rem auto 0; }

.empty-seat {
  display: grid;
  place-items: center;
  min-height: 3.6rem;
  margin: 0;
  padding: 0.25rem;
  text-align: center;
  border: 1px dashed var(--faded);
  border-radius: var(--radius);
}
