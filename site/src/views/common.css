.stage-header { display: flex; flex-wrap: wrap; align-items: start; gap: 0.6rem }
.stage-header hgroup { flex: 1 1 18rem }
.stage-header p { font-size: 0.9rem }

.labels {
  height: auto;
  padding: 0 0.15rem;
  border-radius: 3px;
  font-family: var(--mono);
  font-weight: 600;
  text-align: start;
  text-decoration: underline dotted;
  white-space: normal;
}

.labels[aria-pressed=true] { background: #ffe45c; color: #1b1b10 }

.listing { display: grid; grid-template-columns: minmax(0, 1fr); gap: 0.6rem }
.listing :global(td), .listing :global(th) { padding-inline: 0.5rem }
.listing :global(td.wrap) { min-width: 6rem }

.line-link { font-size: 0.8rem; white-space: nowrap }

.draft {
  display: flex;
  flex-wrap: wrap;
  align-items: center;
  gap: 0.4rem 1rem;
  padding: 0.45rem 0.5rem 0.45rem 0.8rem;
  border-radius: var(--radius);
  background: var(--conflict-tint);
  color: var(--conflict);
}

.draft span { flex: 1 1 14rem }

/* On a phone a table scrolls sideways, since its figures mean little without their headings. */
@media (width < 46rem) {
  .listing :global(table) { font-size: 0.8rem }
  .listing :global(td.wrap:first-child) { min-width: 9rem }
}
