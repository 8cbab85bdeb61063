.question { display: grid; gap: 1rem; justify-items: center; align-content: start; text-align: center; }
.question > * { margin: 0; }
.question.beside { padding-top: 6vh; }
.question h2 { font-size: 2.4rem; }

.question .row { justify-content: center; }

/* This keeps its line even when it's empty, so that no button moves. */
.no-waiting { order: 1; flex-basis: 100%; min-height: 1.25rem; margin: 0; line-height: 1.25rem; color: var(--brass); }

.pips { display: flex; gap: 0.3rem; width: min(100%, 24rem); }
.pip { flex: 1; height: 0.5rem; background: var(--line); transform: skewX(30deg); }
.pip.answered { background: var(--brass); }

.lamps { display: flex; gap: 1.5rem; padding-block: 1.5rem; }

.lamp {
  display: grid;
  place-items: center;
  width: 3em;
  aspect-ratio: 1;
  font: 2.2rem var(--font-heading);
  color: var(--faded);
  background: var(--well);
  border: 3px solid #94691f;
  border-radius: 50%;
}

.lamp.on { color: var(--well); background: #ffedc2; box-shadow: 0 0 3rem #ffd98a99; }

.answers { display: flex; gap: 0.75rem; width: min(100%, 32rem); padding-block: 0.5rem; }
.answers .leaning { color: var(--well); background: var(--voice); }

/* Two listeners need more room for their buttons. */
.together .question.beside { padding-top: 0.5rem; }
.together .lamps { padding-block: 0; }

@media (max-width: 48rem) {
  .question.beside { padding-top: 0.5rem; gap: 0.7rem; }
  .question h2 { font-size: 1.3rem; }
  .lamp { font-size: 1.5rem; }
  .no-waiting { order: 0; }
  .stage.together, .stage:has(:global(#finale)) { grid-template-columns: 4.25rem minmax(0, 1fr); }
}
