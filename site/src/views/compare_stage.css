.issues {
  display: grid;
  grid-template-columns: minmax(0, 1fr);
  gap: 0.6rem;
  margin: 0;
  padding: 0;
  list-style: none;
  outline: none;
}

.issue {
  display: grid;
  gap: 0.35rem;
  margin: 0;
  padding: 0.65rem 0.8rem;
  border: 1px solid var(--border);
  border-radius: var(--radius);
  outline: none;
  overflow-wrap: anywhere;
}

.issue header, .issue footer {
  display: flex;
  flex-wrap: wrap;
  align-items: center;
  gap: 0.3rem 0.5rem;
}

.issue footer { min-height: 2rem }

.issue h3 {
  padding: 0.05rem 0.5rem;
  border-radius: 1rem;
  background: var(--conflict-tint);
  color: var(--conflict);
  font-size: 0.85rem;
}

.issue .end { margin-inline-start: auto }
.issue header .end { display: flex; flex-wrap: wrap; gap: 0 0.7rem }
.issue button { height: auto; min-height: 2rem; white-space: normal }
.issue select { width: auto; height: 2rem; min-height: 0; padding-block: 0; font-size: 0.85rem }
.where { font-size: 0.85rem }

.settled h3 { background: var(--muted); color: var(--muted-foreground) }
.settled p { color: var(--muted-foreground) }

.decision, .all-clear {
  display: flex;
  align-items: center;
  gap: 0.45rem;
  color: var(--fitted);
  font-weight: 600;
}

.all-clear { padding: 0.8rem; border-radius: var(--radius); background: var(--fitted-tint) }
