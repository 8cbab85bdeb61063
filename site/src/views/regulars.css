.regulars { margin-top: 1.75rem; }
h2 { margin: 0 0 0.6rem; font-size: 1.25rem; }

ul {
  display: grid;
  grid-template-columns: repeat(auto-fill, minmax(min(100%, 19rem), 1fr));
  gap: 0.6rem;
  margin: 0;
  padding: 0;
}

li {
  display: flex;
  align-items: center;
  gap: 0.3rem;
  margin: 0;
  padding: 0.55rem 0.6rem 0.55rem 1rem;
  border: 1px solid var(--line);
  border-radius: var(--radius);
}

.who { display: grid; flex: 1; overflow-wrap: anywhere; }
