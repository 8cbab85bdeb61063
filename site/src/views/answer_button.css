.answer {
  display: flex;
  flex: 1;
  align-items: center;
  justify-content: center;
  gap: 0.5rem;
  height: 4.25rem;
  font-size: 1.15rem;
  font-weight: 600;
  color: var(--voice);
  background: var(--tile);
  border: 1px solid var(--voice);
  border-radius: var(--radius);
}

.answer.up { --voice: var(--up); }
.answer.down { --voice: var(--down); }
.answer:disabled { opacity: 0.35; }
