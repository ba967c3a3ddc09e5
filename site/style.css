@import "stet/look";

@palette { color: #0f7a57 }

:root {
  --radius: 8px;
  --mono: ui-monospace, "SF Mono", "Cascadia Mono", Menlo, Consolas, "Liberation Mono", monospace;

  /* Each verdict has one color wherever it's shown. */
  --fitted: light-dark(#0b6547, #6fd9ae);
  --fitted-tint: light-dark(#e2f4ec, #12332a);
  --conflict: light-dark(#b92d1c, #ff9585);
  --conflict-tint: light-dark(#fdebe7, #42201b);
  --copper: light-dark(#8a5a08, #e9c06a);
  --copper-tint: light-dark(#fbf1d9, #372c12);
  --desk: light-dark(#f3f5f2, #0d1210);
}

html, body { background: var(--desk) }
h2 { font-size: 1.05rem }
h1, h2, h3, p { margin: 0 }

.app {
  display: grid;
  grid-template-columns: minmax(0, 1fr);
  gap: 0.9rem;
  max-width: 106rem;
  margin-inline: auto;
  padding: 0.9rem 1.25rem 2rem;
}

.top { display: flex; flex-wrap: wrap; align-items: center; gap: 0.5rem 0.9rem }
.top h1 { display: flex; align-items: center; gap: 0.55rem; font-size: 1.35rem }
.tagline { flex: 1 1 12rem; font-size: 0.9rem }

.bench {
  display: grid;
  grid-template-columns: minmax(0, 1fr) clamp(25rem, 41%, 40rem);
  align-items: start;
  gap: 0.9rem;
}

.stage {
  display: grid;
  grid-template-columns: minmax(0, 1fr);
  gap: 1.1rem;
  padding: 1.1rem;
  border: 1px solid var(--border);
  border-radius: 12px;
  background: var(--background);
}

/* These are shared by the stages' tables. */
.written { font-family: var(--mono); font-size: 0.92em }
.stage td small { display: block; color: var(--muted-foreground) }
.stage td small.problem, .problem { color: var(--conflict) }
.chips { display: flex; flex-wrap: wrap; gap: 0.2rem }

.tag {
  display: inline-block;
  padding: 0.05rem 0.5rem;
  border-radius: 1rem;
  font-size: 0.8rem;
  font-weight: 600;
}

.tag-fitted { background: var(--fitted-tint); color: var(--fitted) }
.tag-empty { background: var(--copper-tint); color: var(--copper) }
.tag-conflict { background: var(--conflict-tint); color: var(--conflict) }

@media (width < 64rem) {
  .bench { grid-template-columns: minmax(0, 1fr) }
}

@media (width < 46rem) {
  .app { padding: 0.7rem 0.6rem 2rem }
  .stage { padding: 0.8rem }
}
