.source {
  display: grid;
  gap: 0.4rem;
  grid-template-columns: minmax(0, 1fr);
  --code-min-height: 7rem;
  --code-max-height: 12rem;
}

.source > header { display: flex; flex-wrap: wrap; align-items: baseline; gap: 0.15rem 0.75rem }
.source > header p { flex: 1 1 14rem; font-size: 0.85rem }

.headings {
  display: flex;
  flex-wrap: wrap;
  gap: 0.3rem;
  margin: 0;
  padding: 0;
  list-style: none;
  font-size: 0.75rem;
}

.headings li {
  margin: 0;
  padding: 0.05rem 0.5rem;
  border-radius: 1rem;
  background: var(--fitted-tint);
  color: var(--fitted);
}

.headings li.unused { background: var(--muted); color: var(--muted-foreground) }

.all-on-top { font-size: 0.85rem }

.variant-fields { display: flex; flex-wrap: wrap; gap: 0.5rem; outline: none }

.variant-field {
  display: flex;
  align-items: center;
  padding-inline-end: 0.2rem;
  border: 1px solid var(--input);
  border-radius: var(--radius);
}

.variant-field input {
  width: 5.4rem;
  border: 0;
  background: none;
  box-shadow: none;
  font-weight: 600;
}

.variant-field input.number {
  width: 4.2rem;
  padding-inline: 0.4rem;
  font-weight: 400;
  text-align: start;
}

@media (width < 46rem) {
  .source > header { justify-content: space-between }
  .source > header p { flex-basis: 100%; order: 1 }
}
