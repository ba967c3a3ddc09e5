.board-panel {
  position: sticky;
  top: 0.75rem;
  display: grid;
  grid-template-columns: minmax(0, 1fr);
  gap: 0.8rem;
  max-height: calc(100dvh - 1.5rem);
  padding: 0.9rem;
  overflow-y: auto;
  border: 1px solid #ffffff17;
  border-radius: 12px;
  background: radial-gradient(circle at 50% 25%, #1d2925, #101614 75%);
  color: var(--foreground);
}

header { display: flex; flex-wrap: wrap; justify-content: space-between; gap: 0.5rem }
.segmented { flex-wrap: wrap }

.no-board {
  display: grid;
  place-items: center;
  min-height: 15rem;
  padding: 2rem;
  border: 1px dashed #46584f;
  border-radius: 12px;
  color: var(--muted-foreground);
  text-align: center;
}

/* The padding keeps the zoom buttons off the board. */
svg { display: block; width: 100%; max-height: 56dvh; padding-bottom: 2.9rem }
.drawing { position: relative }

.span {
  position: absolute;
  bottom: 0.85rem;
  left: 0.2rem;
  color: var(--muted-foreground);
  font-size: 0.8rem;
  pointer-events: none;
}

.laminate { fill: #0e5a41 }

text {
  fill: #e6f3ec;
  font: 600 1.1px var(--mono);
  text-anchor: middle;
  text-rendering: geometricPrecision;
}

.footprint { --body: #2b3136; cursor: pointer }
.kind-resistor, .kind-transistor, .kind-diode, .kind-circuit { --body: #15181b }
.kind-capacitor { --body: #a8713f }
.kind-inductor, .kind-ferrite { --body: #565d66 }
.kind-connector, .kind-crystal, .kind-switch { --body: #7d8790 }
.led { --body: #b9f76a }

.pads { fill: #d3dade; transition: fill 0.3s }
.body { fill: var(--body); stroke-width: 0.09; transition: fill-opacity 0.3s }
.ring { fill: transparent; stroke-width: 0.2 }

/* An empty position shows its bare gold pads, as it will on the real board. */
.is-empty .pads, .is-conflict .pads { fill: #d9a93f }
.is-empty .body, .is-conflict .body { fill-opacity: 0; stroke: #9fd0bb; stroke-dasharray: 0.3 0.25 }
.is-empty text { fill: #86bba5 }
.is-conflict .ring { fill: #e8402acc; stroke: #ffb3a7 }
.is-conflict .pads { fill: #ffe2dc }
.is-conflict .body { stroke: #ffe2dc }

.footprint:hover .ring { stroke: #fff9 }
.footprint.picked .ring { stroke: #ffe45c; stroke-width: 0.3 }
.footprint.picked:not(.is-conflict) .ring { fill: #ffe45c40 }
.footprint.picked text { fill: #ffe45c }

.legend {
  display: flex;
  flex-wrap: wrap;
  justify-content: center;
  gap: 0.2rem 1.1rem;
  margin: 0;
  padding: 0;
  list-style: none;
  font-size: 0.85rem;
}

.legend li { display: flex; align-items: center; gap: 0.4rem; margin: 0 }

.legend li::before {
  content: "";
  box-sizing: border-box;
  width: 1.1rem;
  height: 0.6rem;
  border-radius: 2px;
  border-inline: 0.3rem solid var(--ends);
}

.fitted::before { --ends: #d3dade; background: #a8713f }
.bare::before { --ends: #d9a93f; background: #0e5a41 }
.conflict::before { --ends: #e8402a; background: #e8402a }

@media (width < 64rem) {
  .board-panel { position: static; max-height: none }
}
