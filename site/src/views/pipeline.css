.pipeline :global([role=tablist]) {
  display: flex;
  gap: 0;
  width: auto;
  padding: 0;
  overflow-x: auto;
  border: 0;
  background: none;
  box-shadow: none;
}

/* The stages are arrows, each of which points into the next. */
.pipeline :global([role=tab]) {
  --point: 0.8rem;
  flex: 1 0 auto;
  justify-content: start;
  gap: 0.6rem;
  height: auto;
  margin: 0 calc(3px - var(--point)) 0 0;
  padding: 0.5rem 1.5rem 0.5rem 1.6rem;
  border: 0;
  border-radius: 0;
  background: light-dark(#e3e9e3, #1a2420);
  box-shadow: none;
  color: var(--foreground);
  clip-path: polygon(0 0, calc(100% - var(--point)) 0, 100% 50%, calc(100% - var(--point)) 100%, 0 100%, var(--point) 50%);
}

.pipeline :global([role=tab]:first-child) {
  padding-inline-start: 0.9rem;
  border-radius: 10px 0 0 10px;
  clip-path: polygon(0 0, calc(100% - var(--point)) 0, 100% 50%, calc(100% - var(--point)) 100%, 0 100%);
}

.pipeline :global([role=tab]:last-child) {
  margin: 0;
  border-radius: 0 10px 10px 0;
  clip-path: polygon(0 0, 100% 0, 100% 100%, 0 100%, var(--point) 50%);
}

.pipeline :global([role=tab]:hover) { background: light-dark(#d5e0d7, #24332d) }
.pipeline :global([role=tab][aria-selected=true]) { background: #0e5a41; color: white }
.pipeline :global([role=tab]:focus-visible) { outline: none }

.pipeline :global([role=tab]:focus-visible) .step {
  outline: 2px solid #ffe45c;
  outline-offset: 2px;
}

.step {
  display: grid;
  place-items: center;
  width: 1.6rem;
  height: 1.6rem;
  border: 2px solid #d9a93f;
  border-radius: 50%;
  font-size: 0.8rem;
  font-weight: 700;
}

.words { display: grid; line-height: 1.25; text-align: start }
.words small { color: inherit; font-weight: 400 }

.to-settle {
  padding: 0 0.4rem;
  border-radius: 1rem;
  background: #c8331f;
  color: white;
  font-weight: 600;
}

/* With less room, the stages drop their numbers and wrap into rows. */
@media (width < 62rem) {
  .step { display: none }
  .pipeline :global([role=tablist]) { flex-wrap: wrap; gap: 3px 0; padding-inline-end: 0.6rem }

  .pipeline :global([role=tab]) {
    --point: 0.55rem;
    flex-basis: 5.6rem;
    padding: 0.4rem 0.7rem 0.4rem 1.1rem;
  }

  .pipeline :global([role=tab]:focus-visible) { text-decoration: underline }
}
