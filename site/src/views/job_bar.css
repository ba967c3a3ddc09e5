.job-bar { display: flex; align-items: center; gap: 0.2rem }
.job-bar input { width: 12.5rem; min-width: 0; margin-inline-end: 0.3rem; font-weight: 600 }

.example {
  display: flex;
  flex-wrap: wrap;
  align-items: center;
  gap: 0.4rem 1rem;
  padding: 0.45rem 0.5rem 0.45rem 0.8rem;
  border-radius: var(--radius);
  background: var(--copper-tint);
}

.example span { flex: 1 1 14rem }

@media (width < 46rem) {
  .job-bar { flex: 1 1 100%; min-width: 0 }
  .job-bar input { flex: 1; width: 5rem }
  .job-bar :global(button) { padding-inline: 0.45rem }
}
