.keyboard { display: grid; gap: 0.55rem; }

header { display: flex; align-items: center; justify-content: space-between; gap: 1rem; }
header label { flex: none; }
header p { margin: 0; }

.keys { display: grid; grid-template-columns: 6.5rem repeat(6, 1fr); gap: 0.45rem; align-items: center; }
.title { color: var(--voice); font-weight: 600; line-height: 1.1; }

.key {
  display: grid;
  place-content: center;
  gap: 0;
  height: 3.1rem;
  padding: 0;
  text-align: center;
  line-height: 1.2;
  color: var(--voice);
  background: color-mix(in srgb, var(--voice) 7%, var(--tile));
  border: 1px solid color-mix(in srgb, var(--voice) 32%, var(--tile));
  border-radius: var(--radius);
  box-shadow: 0 3px 0 var(--well);
  touch-action: none;
  user-select: none;
  -webkit-user-select: none;
}

.key:hover { border-color: var(--voice); }

.key[aria-pressed="true"] {
  color: var(--well);
  background: var(--voice);
  box-shadow: 0 0 1.2rem color-mix(in srgb, var(--voice) 45%, transparent);
}

.letter, .figure { font-size: 1.1rem; font-weight: 700; }
.interval { font-size: 0.78rem; }
.figure { display: none; }

@media (max-width: 62rem) {
  header .muted, .interval { display: none; }
  .keys { grid-template-columns: 3.3rem repeat(6, 1fr); gap: 0.3rem; }
  .title { font-size: 0.8rem; }
  .figure { display: block; order: -1; }
  .letter { font-size: 0.7rem; font-weight: 400; }
}
