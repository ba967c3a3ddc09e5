.inspector {
  display: grid;
  grid-template-columns: minmax(0, 1fr);
  gap: 0.5rem;
  font-size: 0.85rem;
  outline: none;
}

.inspector:not(:empty) { padding-top: 0.7rem; border-top: 1px solid #ffffff1f }

.hint {
  display: flex;
  align-items: center;
  justify-content: center;
  gap: 0.5rem;
  color: var(--muted-foreground);
}

header { display: flex; align-items: center; gap: 0.4rem }
h2 { flex: 1; color: #ffe45c; font-family: var(--mono) }

dl {
  display: grid;
  grid-template-columns: 6.2rem minmax(0, 1fr);
  align-items: baseline;
  gap: 0.3rem 0.6rem;
  margin: 0;
  overflow-wrap: anywhere;
}

dt { margin: 0; color: var(--muted-foreground); font-weight: 400 }
dd { display: grid; gap: 0.2rem; margin: 0 }
