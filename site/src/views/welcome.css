h2, p { margin: 0; }
p { max-width: 40rem; }

.beside, .next { display: grid; gap: 0.75rem; align-content: start; }

.under {
  display: grid;
  grid-template-columns: repeat(auto-fit, minmax(15rem, 1fr));
  align-items: center;
  align-self: start;
  gap: 1.25rem 2.5rem;
  padding: 1.5rem clamp(1rem, 3vw, 3rem);
  background: #07111480;
  border: 1px solid var(--line);
  border-radius: var(--radius);
}

.next.first { order: -1; gap: 1.25rem; }
.next.first p { font: 1.35rem / 1.3 var(--font-heading); }
