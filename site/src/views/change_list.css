.changes {
  display: grid;
  grid-template-columns: minmax(0, 1fr);
  gap: 0.8rem;
  padding-top: 1.1rem;
  border-top: 1px solid var(--border);
  outline: none;
}
