.compare { display: grid; grid-template-columns: minmax(0, 4fr) minmax(0, 3fr); gap: 1.5rem 2rem; }

.mirrors {
  display: grid;
  grid-template-columns: repeat(2, minmax(0, 1fr));
  align-content: center;
  gap: 0.5rem;
  padding: 1.25rem 0.5rem;
  background: #07111480;
  border: 1px solid var(--line);
  border-radius: var(--radius);
}

.mirror { display: flex; flex-direction: column; justify-content: space-between; gap: 0.75rem; }
.mirror select { width: min(100%, 12rem); margin-inline: auto; }
.vacant { opacity: 0.6; }

.invitation { display: grid; gap: 0.9rem; align-content: center; justify-items: start; }
.invitation > * { margin: 0; }

@media (max-width: 62rem) {
  .compare { grid-template-columns: minmax(0, 1fr); }
}
