.choices { display: flex; flex-wrap: wrap; justify-content: space-between; gap: 0.7rem 1.4rem }

.choices fieldset {
  display: flex;
  flex-flow: row wrap;
  gap: 0.4rem;
  margin: 0;
  padding: 0;
  border: 0;
}

.choices legend { margin-bottom: 0.15rem; padding: 0; font-size: 0.9rem; font-weight: 600 }

.choices label {
  gap: 0.15rem;
  width: 5.1rem;
  color: var(--muted-foreground);
  font-size: 0.8rem;
  font-weight: 400;
  overflow-wrap: anywhere;
}

.choices input { width: 100%; color: var(--foreground); text-align: end }

.totals {
  display: flex;
  flex-wrap: wrap;
  justify-content: space-between;
  gap: 0.5rem 1.2rem;
  margin: 0;
  padding: 0.65rem 0.9rem;
  border-radius: var(--radius);
  background: var(--desk);
}

.totals dt { color: var(--muted-foreground); font-size: 0.8rem; font-weight: 400 }
.totals dd { margin: 0; font-size: 1.25rem; font-weight: 700; font-variant-numeric: tabular-nums }
.totals div:last-child dd { color: var(--fitted) }

.change { width: 1.75rem; height: 1.75rem; min-height: 0; margin-inline-start: 0.2rem; vertical-align: middle }
small.apart.apart { color: var(--copper) }
.reel, .quantity { width: 5rem; height: 2rem; min-height: 0; border-color: var(--border); text-align: end }
.quantity { width: 6.5rem; margin-block: 0.3rem 0.1rem; padding-inline: 0.3rem }

/* It shows how much of what's bought is placed, spare and left on the reel. */
.gauge {
  display: flex;
  width: 4.5rem;
  height: 0.3rem;
  margin: 0.2rem 0 0 auto;
  overflow: hidden;
  border-radius: 1rem;
  background: var(--border);
}

.placed { background: #1d9468 }
.spare { background: #d9a93f }

/* On a phone the last column is out of sight, so the first repeats it. */
strong { color: var(--fitted) }
