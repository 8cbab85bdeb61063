.seats {
  display: grid;
  grid-template-columns: repeat(2, minmax(0, 1fr));
  gap: clamp(0.5rem, 3vw, 2.5rem);
  width: min(100%, 42rem);
  outline: none;
}

.place {
  display: grid;
  grid-template-columns: minmax(0, 1fr);
  gap: 0.5rem;
  padding: clamp(0.4rem, 1.5vw, 0.9rem);
  background: #07111480;
  border: 1px solid var(--line);
  border-radius: var(--radius);
}

.place.answered { border-color: var(--brass); }

/* These keep to one line each, so that no button moves under a finger. */
h3 { margin: 0; overflow: hidden; font: 600 1.35rem / 1.2 var(--font-heading); text-overflow: ellipsis; white-space: nowrap; }
p { height: 1.25rem; margin: -0.5rem 0 0; line-height: 1.25rem; color: var(--brass); }

/* Nor may a button look different for being pressed. */
.secret { touch-action: none; user-select: none; -webkit-user-select: none; -webkit-tap-highlight-color: transparent; }

@media (max-width: 48rem) {
  .place .secret { font-size: 1rem; }
}
