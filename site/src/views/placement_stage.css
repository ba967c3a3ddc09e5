.builds {
  display: grid;
  grid-template-columns: repeat(auto-fit, minmax(12.5rem, 1fr));
  gap: 0.6rem;
}

.build {
  display: grid;
  grid-template-columns: minmax(0, 1fr);
  gap: 0.35rem;
  padding: 0.6rem 0.75rem;
  border: 1px solid var(--border);
  border-radius: var(--radius);
  text-align: start;
}

.build[aria-pressed=true] { border-color: var(--primary); box-shadow: 0 0 0 1px var(--primary) }
.build small { color: var(--muted-foreground) }

.bar {
  display: flex;
  height: 0.45rem;
  overflow: hidden;
  border-radius: 1rem;
  background: var(--muted);
}

.fitted { background: #1d9468 }
.bare { background: #d9a93f }
.conflict { background: #e8402a }
